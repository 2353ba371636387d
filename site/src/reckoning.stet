// What the panel shows once the soil has been cleared.
import icons { Icon }
import ./clock
import ./new_game
import ./play
import ./rules/gardens { Garden }
import ./rules/verdict { Verdict, map_points_wanted, patience }
import ./viewing

pub view Reckoning(outcome: Verdict) {
  <ul class="goals">
    <Goal title="Good neighbor" is_met={outcome.kept_peace()}>
      "{outcome.escapes.with_noun("shoot", "shoots")} next door. The neighbors forgive up to {patience}."
    </Goal>
    <Goal title="Green thumb" is_met={outcome.grew_grove()}>
      "{outcome.canes.with_noun("cane", "canes")} at home, of {outcome.canes_wanted} wanted."
    </Goal>
    <Goal title="Second sight" is_met={outcome.drew_map()}>
      "Your chalk found {outcome.map.found}% and was {outcome.map.right}% right, "
      "which scores {outcome.map.points()} of {map_points_wanted} wanted."
    </Goal>
  </ul>
  <ul class="legend">
    <li class="joined">"Runner"</li>
    <li class="severed">"Cut off, alive"</li>
    <li class="starved">"Starved"</li>
    <li class="barrier">"Barrier"</li>
    <li class="good">"Good guess"</li>
    <li class="bad">"Bad guess"</li>
    <li class="ring at-home">"Your cane"</li>
    <li class="ring dead">"Dead cane"</li>
    <li class="ring next-door">"Shoot next door"</li>
    <li class="cross">"Where you cut a runner"</li>
  </ul>
  <Replay/>
  <PlayAgain/>
}

view Goal(title: Str, is_met: Bool, children: view()) {
  <li class.met={is_met}>
    <Icon name={if is_met { icons.award } else { icons.circle_dashed }}/>
    <div>
      <b>"{title}: {if is_met { "won" } else { "missed" }}"</b>
      <small>children()</small>
    </div>
  </li>
}

view Replay() {
  <div class="replay">
    <button on.click={clock.replay()}><Icon name={icons.play}/>"Replay"</button>
    <input
      type="range"
      aria-label="Week"
      min={clock.first_week}
      max={play.game.now()}
      value={viewing.week}
      on.input={clock.seek(value)}
    />
  </div>
  <label>
    <input
      type="checkbox"
      role="switch"
      checked={viewing.is_seeing_through}
      on.change={viewing.see_through_soil(checked)}
    />
    "See through the soil"
  </label>
}

view PlayAgain() {
  live next = Garden.all[(Int(play.game.garden) + 1) % Garden.all.size]

  <div class="again">
    <button on.click={new_game.start_over()}>"Try it again"</button>
    <button class="primary" on.click={new_game.move_to(@next)}>"Next garden"</button>
  </div>
}
