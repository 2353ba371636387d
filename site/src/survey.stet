// The plan, which is laid over the garden. It's SVG, for the sake of its lettering, and its units
// are the rules' centimeters.
import icons { Icon }
import ./hand
import ./play
import ./rules/cane_marks { CaneMark, State, mark_radius, widest_mark_radius }
import ./rules/chalk { brush_radius }
import ./rules/game { cut_radius, hole_radius }
import ./rules/gardens { Garden, Obstacle, depth, fences, margin, width }
import ./rules/geometry { Line, Point }
import ./rules/judging { Judged, Judgment }
import ./rules/plan { Plan }
import ./rules/sights { Runner }
import ./scene/cursor { Cursor }
import ./scene/framing { roof_in_sight }
import ./viewing

// This is far enough to leave any window.
const beyond = 10 * width

// The marks that no newer one overlaps.
fn on_top(marks: [CaneMark]) -> List<CaneMark> {
  var clear = List<CaneMark>()
  for k, mark in marks {
    if not marks[k + 1..].any(it => it.at.is_within(2 * widest_mark_radius, mark.at)) {
      clear.push(mark)
    }
  }

  clear
}

fn moved_to(at: Point) -> Text { "translate({at.x} {at.y})" }

fn path_of(lines: [Line]) -> Text {
  lines.map(line => "M{line.from.x} {line.from.y}L{line.to.x} {line.to.y}").join("")
}

pub view Survey(shown: Plan) {
  <svg
    class="plan drawing"
    class.past={viewing.is_looking_back}
    role="img"
    aria-label="A plan of your garden"
    viewBox="{-margin} {-margin} {width + 2 * margin} {margin + depth + roof_in_sight}"
  >
    <Grounds garden={play.game.garden}/>
    <Openings cuts={shown.cuts} holes={shown.holes}/>
    for k, mark in shown.cane_marks key k { <CaneSymbol mark={mark}/> }

    // A mark would hide a clue, so the lines go over it, and then its number is written again.
    <ChalkMarks marks={viewing.judged}/>
    <Runners runners={shown.runners}/>
    <path class="buried" d={path_of(shown.barriers)}/>
    for k, at in shown.crosses key k { <Cross at={at}/> }
    for k, mark in on_top(shown.cane_marks) key k {
      <g transform={moved_to(mark.at)}><Numeral mark={mark}/></g>
    }
    if hand.cursor is some(cursor) { <Outline cursor={cursor}/> }
  </svg>
  <div class="captions" aria-hidden="true">
    <span class="title">{play.game.garden.title}</span>
    if viewing.is_looking_back { <span class="stamp">"The past"</span> }
  </div>
  <p class="sr-only" role="status">{hand.reading else ""}</p>
}

view Grounds(garden: Garden) {
  <pattern id="hatching" width="14" height="14" patternUnits="userSpaceOnUse">
    <path d="M-1 15L15 -1"/>
  </pattern>
  <rect class="lawn" width={width} height={depth}/>
  <rect class="houses" x={-beyond} y={depth} width={2 * beyond} height={beyond}/>
  <Grid/>
  for k, obstacle in garden.obstacles() key k { <Footprint obstacle={obstacle}/> }
  <path class="fence" d={path_of(fences)}/>
  <path class="fence posts" d={path_of(fences)}/>
  <g class="north" transform="translate({width + 140} -95)">
    <circle r="32"/>
    <path d="M0 -46L13 20L0 10L-13 20Z"/>
    <text y="-66">"N"</text>
  </g>
}

// Its meters count from the garden's northwest corner.
view Grid() {
  <g class="grid">
    for x in -200..width + margin by 100 {
      <line x1={x} y1={-margin} x2={x} y2={depth}/>
      if 0 <= x <= width {
        for y in [22 - margin, depth + 26] { <text x={x} y={y}>"{x / 100} m"</text> }
      }
    }
    for y in -200..depth by 100 {
      <line x1={-margin} y1={y} x2={width + margin} y2={y}/>
      if y > 0 {
        for x in [45 - margin, width + margin - 45] { <text x={x} y={y}>"{y / 100} m"</text> }
      }
    }
  </g>
}

view Footprint(obstacle: Obstacle) {
  live rx = obstacle.half_width
  live ry = obstacle.half_depth

  <g class="obstacle {obstacle.kind.name}" transform={moved_to(obstacle.center)}>
    if obstacle.is_round() {
      <ellipse rx={@rx} ry={@ry}/>
      <ellipse class="contour" rx={@rx - 14} ry={@ry - 14}/>
    } else {
      <rect x={-@rx} y={-@ry} width={2 * @rx} height={2 * @ry}/>
      <rect class="hatched" x={-@rx} y={-@ry} width={2 * @rx} height={2 * @ry}/>
    }
    if obstacle.kind != :boulder { <text>{obstacle.kind.name}</text> }
  </g>
}

view Openings(cuts: [Line], holes: [Point]) {
  <path class="opened" stroke-width={2 * cut_radius} d={path_of(cuts)}/>
  for k, at in holes key k {
    <circle class="peephole" cx={at.x} cy={at.y} r={hole_radius}/>
  }
  <path class="cut" d={path_of(cuts)}/>
}

fn path_for(judgment: Judgment, marks: [Judged]) -> Text {
  path_of(marks.filter(it => it.judgment == judgment).map(it => it.mark))
}

// The narrower kinds go over the broader, so that none is hidden. The halo sets a guess off from
// the solid mark of a new shoot.
view ChalkMarks(marks: [Judged]) {
  live good = path_for(:good, marks)
  live bad = path_for(:bad, marks)

  <path class="halo" d={@good + @bad}/>
  <path class="good-guess" d={@good}/>
  <path class="bad-guess" d={@bad}/>
  <path class="hollow" d={@bad}/>
  <path class="chalk" d={path_for(:plain, marks)}/>
}

view Runners(runners: [Runner]) {
  for is_dead in [true, false] {
    alike = runners.filter(runner => runner.is_dead == is_dead)
    <g class="runners" class.lifeless={is_dead}>
      <path class="stems" d={path_of(alike.filter(it => not it.is_joint).map(it => it.line))}/>
      <path class="joints" d={path_of(alike.filter(it => it.is_joint).map(it => it.line))}/>
    </g>
  }
}

view Cross(at: Point) {
  <path class="struck" transform={moved_to(at)} d="M-7 -7L7 7M-7 7L7 -7"/>
}

view CaneSymbol(mark: CaneMark) {
  <g class="mark {mark.state.name}" transform={moved_to(mark.at)}>
    if mark.state is :new_next_door | :mown {
      <rect x="-17" y="-17" width="34" height="34"/>
    } else {
      <circle r={mark_radius}/>
    }
    <Numeral mark={mark}/>
  </g>
}

view Numeral(mark: CaneMark) {
  <text
    class="numeral {mark.state.name}"
    textLength={if mark.year < 10 { none } else { some(29) }}
    lengthAdjust="spacingAndGlyphs"
  >
    "{mark.year}"
  </text>
}

view Outline(cursor: Cursor) {
  <g class="cursor">
    match cursor {
      :trench(kind, aim) => {
        line = aim.outline()
        <path class.spade={kind == :cut} d={path_of([line])}/>
        for k, end in [line.from, line.to] key k {
          <circle class="peg" class.spade={kind == :cut} cx={end.x} cy={end.y} r="6"/>
        }
      }
      :hole(at) => <circle class="rim" cx={at.x} cy={at.y} r={hole_radius}/>
      :chalk(at) => <circle class="tip" cx={at.x} cy={at.y} r="6"/>
      :brush(at) => <circle class="rim" cx={at.x} cy={at.y} r={brush_radius}/>
    }
  </g>
}

pub view Key() {
  live at = Point(0, 0)
  live line = Line(Point(-22, 0), Point(22, 0))

  <section class="key" aria-label="Key to the plan">
    <p>"A number is the year that its cane came up. Each square of the grid is 1 m."</p>
    <ul>
      for state in State.all {
        <Entry label={state.label}><CaneSymbol mark={CaneMark { at: @at, year: 3, state }}/></Entry>
      }
      for is_dead in [false, true] {
        <Entry label={if is_dead { "dead runner" } else { "living runner" }}>
          <Runners
            runners={[
              Runner { joint: 0, line: @line, is_joint: false, is_dead },
              Runner { joint: 0, line: Line(@at, @at), is_joint: true, is_dead },
            ]}
          />
        </Entry>
      }
      <Entry label="barrier"><path class="buried" d={path_of([@line])}/></Entry>
      <Entry label="spade cut"><Openings cuts={[@line]} holes={[]}/></Entry>
      <Entry label="peephole"><circle class="peephole" r="19"/></Entry>
      <Entry label="where you cut a runner"><Cross at={@at}/></Entry>
      <Entry label="chalk"><path class="chalk" d={path_of([@line])}/></Entry>
      for judgment in [Judgment.good, Judgment.bad] {
        <Entry label="{judgment.name} guess ({viewing.judged.count(it => it.judgment == judgment)})">
          <ChalkMarks marks={[Judged { mark: Line(Point(-14, 0), Point(14, 0)), judgment }]}/>
        </Entry>
      }
      <Entry label="fence">
        <path class="fence" d={path_of([@line])}/>
        <path class="fence posts" d="M0 0H22"/>
      </Entry>
      <Entry label="obstacle"><ellipse class="obstacle" rx="24" ry="17"/></Entry>
    </ul>
  </section>
}

view Entry(label: Str, children: view()) {
  <li>
    <svg class="drawing" viewBox="-27 -22 54 44" aria-hidden="true">children()</svg>
    <span>{label}</span>
  </li>
}

pub view PlanControls() {
  <div class="plan-controls">
    <label>
      <input
        type="checkbox"
        role="switch"
        checked={viewing.is_plan_open}
        on.change={hand.switch_plan()}
      />
      "Plan"
    </label>
    if viewing.is_plan_open {
      <button
        class="small"
        disabled={not play.is_players_turn or viewing.week == 0}
        on.click={hand.step_plan(-1)}
      >
        <Icon name={icons.chevron_left}/>"Earlier"
      </button>
      <button class="small" disabled={not viewing.is_looking_back} on.click={hand.step_plan(1)}>
        "Later"<Icon name={icons.chevron_right}/>
      </button>
    }
  </div>
}
