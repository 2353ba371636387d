// The top of the panel, where a garden is chosen.
import icons { Icon }
import widgets/menus
import ./commands { show_help }
import ./new_game
import ./play
import ./rules/gardens { Garden }

pub view Heading() {
  <header>
    <h1>"Bamboo Under the Fence"</h1>
    <menus.Menu class="small">
      view label() {
        {play.game.garden.title} <Icon name={icons.chevron_down}/>
      }
      for garden in Garden.all {
        <menus.MenuItem on.click={new_game.move_to(garden)}>
          "New game: {garden.title}"
        </menus.MenuItem>
      }
      <menus.MenuItem on.click={new_game.start_over()}>"Start this one over"</menus.MenuItem>
    </menus.Menu>
    <button class="small ghost" on.click={show_help()}>
      <Icon name={icons.sprout}/>"How bamboo runs"
    </button>
  </header>
}
