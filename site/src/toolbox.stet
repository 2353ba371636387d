// The buttons that choose a tool, and the hint that says how to use it.
import icons { Icon }
import ./hand { Tool }
import ./play
import ./viewing
import ./wording { as_meters, excuse, no_digging_back, too_short_by_keys }

table icon_of(tool: Tool) -> icons.Drawing {
  :barrier => icons.brick_wall
  :spade   => icons.shovel
  :trowel  => icons.search
  :chalk   => icons.pencil_line
  :brush   => icons.eraser
}

fn supply_of(tool: Tool) -> Text {
  match tool {
    :barrier => as_meters(play.game.barrier_left())
    :spade => play.game.cuts_left().with_noun("cut", "cuts")
    :trowel => play.game.holes_left().with_noun("hole", "holes")
    :chalk | :brush => "free"
  }
}

pub view Toolbox() {
  <div class="tools" role="group" aria-label="Tools">
    for tool in Tool.all {
      <button aria-pressed={hand.tool == tool} on.click={hand.pick_up(tool)}>
        <Icon name={icon_of(tool)}/>
        <span>{tool.label}</span>
        <small>{supply_of(tool)}</small>
      </button>
    }
  </div>
}

fn advice() -> Text {
  is_for_digging = hand.tool is not :chalk | :brush
  if viewing.is_looking_back and is_for_digging {
    no_digging_back
  } else if hand.dragged_by is some(holder) and hand.cursor is some(:trench(kind, aim)) {
    play.game.check_trench(kind, aim.trench()) catch refusal {
      if holder == :keyboard and refusal == :too_short { return too_short_by_keys }
      return excuse(refusal)
    }

    "{as_meters(aim.outline().length())}. {if holder == :keyboard { "Press Enter" } else { "Let go" }} to dig."
  } else if hand.tool == :chalk and play.chalk.has_run_out() {
    "Your chalk has run out. Brush some off to use it again."
  } else if play.is_last_turn and is_for_digging {
    "The digging is over. Finish your chalk map, and then clear the soil."
  } else {
    hand.tool.hint
  }
}

pub view Hint() {
  if hand.reading is some(words) {
    <p class="hint">
      <b>{words}</b>
      if hand.dragged_by is not none and hand.cursor is some(:trench(_, _)) { " {advice()}" }
    </p>
  } else if play.is_players_turn {
    <p class="hint">{advice()}</p>
  }
}
