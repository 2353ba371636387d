// The page: it finds a GPU, and draws the garden on each frame.
import browser
import gpu
import graphics
import widgets/dialog
import widgets/toasts
import ./autosave
import ./clock
import ./commands { Help }
import ./hand
import ./heading { Heading }
import ./new_game
import ./play
import ./progress { Date, Mail, NextYear, Tally }
import ./reckoning { Reckoning }
import ./saves
import ./scene/scene { Outlook }
import ./survey { Key, PlanControls, Survey }
import ./toolbox { Hint, Toolbox }
import ./viewing

// Nothing on the page replaces a game in progress unless the player agrees.
claim before play.start(_, _) {
  new_game.is_in_progress returned false or dialog.confirm returned true
}

claim before saves.give_up(_) { dialog.confirm returned true }

// A page that Back brings back may only catch up with what its own tab has played.
claim before play.take_up(saved) { saves.copy_in_tab returned some(saved) }

var screen: HTMLCanvasElement? = none
var has_gpu: Bool? = none

// A browser may take its GPU away, as after a long sleep, and then have none for a while.
task find_gpu {
  loop {
    @has_gpu = await gpu.start()
    if @has_gpu == true {
      await gpu.lost()
      @has_gpu = none
    }

    await sleep(2s)
  }
}

task animate {
  run while @has_gpu == true and @screen is some(canvas)

  var last_frame = await Window.next_frame(), time = 0.0
  loop {
    now = await Window.next_frame()

    // A hidden tab gets no frames, so the gap is limited.
    seconds = min((now - last_frame) / 1000.0, 0.25)
    (last_frame, time) = (now, time + seconds)
    clock.advance(seconds)
    viewing.fade_soil(seconds)
    if viewing.is_plan_open { continue }
    graphics.resize_to_display(canvas)
    scene.draw(canvas, play.game, Outlook {
      time: F32(time),
      date: F32(clock.date),
      clarity: F32(viewing.clarity),
      chalk: play.chalk,
      guesses: play.guesses,
      pointer: hand.at,
      cursor: hand.cursor,
    })
  }
}

view Page() {
  <main class="light" on.keydown={commands.press(event)}>
    <div class="garden">
      <canvas
        role="application"
        tabindex="0"
        aria-label="Your garden, from above"
        aria-describedby="keys"
        on.mount={@screen = element}
        on.pointerdown={hand.press(event)}
        on.pointermove={hand.move(event)}
        on.pointerup={hand.release(event)}
        on.pointercancel={hand.interrupt(event)}
        on.pointerleave={hand.leave(event)}
        on.keydown={hand.press_key(event)}
        on.blur={hand.lose_focus()}
      ></canvas>
      if viewing.plan is some(plan) { <Survey shown={plan}/> }
      <p id="keys" hidden={not play.is_players_turn}>
        "Arrows move the tool, and Shift hurries it. Enter starts and finishes."
      </p>
      <Hint/>
      if @has_gpu == false { <p class="no-gpu">"This page needs WebGPU."</p> }
    </div>
    <aside id="panel">
      <Heading/>
      <Date/>
      if play.verdict is some(verdict) {
        <Reckoning outcome={verdict}/>
      } else {
        <PlanControls/>
        <Tally/>
        <Toolbox/>
        if viewing.is_plan_open { <Key/> }
        <Mail/>
        <NextYear/>
      }
    </aside>
    <Help/>
    <dialog.ConfirmDialog/>
    <toasts.ToastList/>
  </main>
}
