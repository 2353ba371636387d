// The buttons that choose a tool, and the hint that says how to use it.
import icons { Icon }
import ./hand { Tool }
import ./play
import ./wording { as_meters }

table icon_of(tool: Tool) -> icons.Drawing {
  :barrier => icons.brick_wall
  :spade   => icons.shovel
  :trowel  => icons.search
  :chalk   => icons.pencil_line
  :brush   => icons.eraser
}

fn supply_of(tool: Tool) -> Text {
  match tool {
    :barrier => as_meters(play.game.barrier_left())
    :spade => play.game.cuts_left().with_noun("cut", "cuts")
    :trowel => play.game.holes_left().with_noun("hole", "holes")
    :chalk | :brush => "free"
  }
}

pub view Toolbox() {
  <div class="tools" role="group" aria-label="Tools">
    for tool in Tool.all {
      <button aria-pressed={hand.tool == tool} on.click={hand.pick_up(tool)}>
        <Icon name={icon_of(tool)}/>
        <span>{tool.label}</span>
        <small>{supply_of(tool)}</small>
      </button>
    }
  </div>
}

pub view Hint() {
  if hand.cursor is some(:trench(_, line)) and line.length() > 0 {
    <p class="hint">"{as_meters(line.length())}. Let go to dig."</p>
  } else if play.is_players_turn {
    <p class="hint">{hand.tool.hint}</p>
  }
}
