// Saved games, written out as earlier versions left them. Never make these with today's code, or
// the tests would no longer show that an old save opens.
import json

// These are from before there was a last turn, so they don't say if the soil was cleared.
pub fn idle(years_passed: Int) -> Text {
  json.fill(
    `{"garden":"pond","seed":1,"digs":[],"holes":[],"chalk":{"marks":[]},"year":?}`,
    years_passed,
  )
}

pub const with_hole = `{"garden":"pond","seed":1,"year":3,"digs":[],"chalk":{"marks":[]},"holes":[{"week":0,"at":{"x":500,"y":500}}]}`
pub const with_hole_next_door = `{"garden":"pond","seed":1,"year":3,"digs":[],"chalk":{"marks":[]},"holes":[{"week":0,"at":{"x":-50,"y":500}}]}`
pub const damaged = `{"garden":"pond","seed":1,"year":3,"digs":[],"chalk":{"marks":[]},"holes":[{"week":0,"at":{"x":}]}`
pub const with_barrier_through_pond = `{"garden":"pond","seed":1,"year":8,"holes":[],"chalk":{"marks":[]},"digs":[{"kind":"barrier","line":{"from":{"x":240,"y":100},"to":{"x":240,"y":700}},"week":0}]}`
pub const with_cut = `{"garden":"pond","seed":1,"year":7,"holes":[],"chalk":{"marks":[]},"digs":[{"kind":"cut","line":{"from":{"x":650,"y":325},"to":{"x":790,"y":325}},"week":104}]}`
pub const with_chalk_on_dead_runner = `{"garden":"pond","seed":1,"year":2,"holes":[{"at":{"x":846,"y":235},"week":104}],"digs":[{"kind":"barrier","line":{"from":{"x":750,"y":350},"to":{"x":950,"y":350}},"week":52}],"chalk":{"marks":[{"from":{"x":839,"y":248},"to":{"x":846,"y":236}},{"from":{"x":846,"y":236},"to":{"x":853,"y":224}}]}}`

// These are from a browser that had set one game aside.
pub const pond_set_aside = `{"garden":"pond","seed":1,"is_cleared":false,"year":2,"digs":[{"kind":"barrier","line":{"from":{"x":700,"y":900},"to":{"x":1000,"y":900}},"week":0}],"holes":[],"chalk":{"marks":[]}}`

pub const lawn_last_played =
  `{"garden":"lawn","seed":7,"is_cleared":false,"year":1,"digs":[],"holes":[],"chalk":{"marks":[]}}`
