// The keyboard's shortcuts, and the help that lists them.
import widgets/dialog
import widgets/shortcuts { Command }
import ./hand { Tool }
import ./new_game
import ./play
import ./rules/game { cut_radius, hole_radius }
import ./rules/verdict { patience }

type Action = pick_up(Tool) | pass_year | switch_plan | step(by: Int) | cancel | help

live commands: List<Command<Action>> = Tool.all.map(tool_command) + [
  Command { id: Action.pass_year, label: "Let a year pass", keys: "n" },
  Command { id: Action.switch_plan, label: "Open or leave the plan", keys: "p" },
  Command { id: Action.step(-1), label: "An earlier spring", keys: "[" },
  Command { id: Action.step(1), label: "A later spring", keys: "]" },
  Command { id: Action.cancel, label: "Give up a drag", keys: "escape" },
  Command { id: Action.help, label: "Show this help", keys: "?" },
]

fn tool_command(tool: Tool) -> Command<Action> {
  Command { id: :pick_up(tool), label: tool.label, keys: "{Int(tool) + 1}" }
}

var listener = shortcuts.Listener()
var is_help_open = false

pub fn show_help() { @is_help_open = true }

pub fn press(key: KeyEvent) {
  if new_game.is_asking { return }
  match @listener.press(key, @commands) {
    some(:pick_up(tool)) => hand.pick_up(tool)
    some(:pass_year) => {
      if not play.can_pass_year { return }
      hand.cancel()
      play.pass_year()
    }
    some(:switch_plan) => hand.switch_plan()
    some(:step(by)) => hand.step_plan(by)
    some(:cancel) => hand.cancel()
    some(:help) => show_help()
    none => {}
  }
}

pub view Help() {
  if @is_help_open {
    <dialog.Dialog class="help" aria-label="How bamboo runs" on.close={@is_help_open = false}>
      <h2>"How bamboo runs"</h2>
      <ul>
        <li>
          "A runner goes fairly straight, and branches forward. Its tip is often well past its newest shoot."
        </li>
        <li>"Canes ripen from green to gold, so you can tell which way a row is heading."</li>
        <li>
          "Ponds, stones, paving and buildings turn a runner as a barrier does. A fence doesn't."
        </li>
        <li>
          "Burying a barrier cuts any runner that's already across it. An orange cross marks each cut."
        </li>
        <li>
          "A severed piece keeps its share of the starch. With no canes it starves when that's gone, though it may run on first. Even one shoot may be enough to keep it going."
        </li>
        <li>"The neighbors mow their shoots, and forgive {patience} in all."</li>
        <li>"Canes need room, so a tight ring won't make a grove."</li>
        <li>"Draw your chalk along the runners. A mark that only crosses one is a bad guess."</li>
      </ul>
      <h3>"The plan"</h3>
      <ul>
        <li>
          "The Plan switch swaps the garden for a drawing that keeps your clues. Every tool works on it."
        </li>
        <li>
          "Each cane's number is the year in whose spring it came up, or 0 if it's older than year 1. New shoots are solid, dead canes dashed, and shoots next door square. Point at a mark to read it, or tap it with the chalk."
        </li>
        <li>
          "Runners show within {hole_radius} cm of a peephole, as they are now, and within {cut_radius} cm of a spade cut, as they were when you dug it. Dead ones are dotted. Where clues overlap, the later sight wins. A barrier uncovers nothing."
        </li>
        <li>
          "Where you've dug, the plan shows a good guess as a broad, solid band, and a bad one as a hollow one. It goes only by the runners that you've seen, so chalk may stay plain near the edge or round a joint with no stem showing, and a spade cut knows nothing of later growth."
        </li>
        <li>
          "On your turn, Earlier and Later step through the springs. In the past you can chalk and brush, but not dig or let a year pass. Leave the plan to come back."
        </li>
      </ul>
      <h3>"The last turn"</h3>
      <p>
        "After the tenth year the soil stays closed, and the new shoots are numbered 11. You can't dig, but you can look back and finish your chalk map. Then press Clear the soil, and your chalk is final."
      </p>
      <shortcuts.Sheet commands={@commands} class="wide-only"/>
      <button class="primary" on.click={@is_help_open = false}>"Back to the garden"</button>
    </dialog.Dialog>
  }
}
