// The drawing in the score chart, whose curves and cutoffs can be dragged.
import icons { Icon }
import page
import ./cutoffs { Decision, Line }
import ./distributions { Distributions, Outline }
import ./handles { Drag, Handle, Spot }
import ./histogram { score_count }
import ./plot
import ./population { Group }
import ./session
import ./shape { Part }

// A handle notes here that it was pressed. The event then bubbles to the plot, which knows where.
var pressed: Handle? = none

// The share of a group at one score that reaches the top of the chart. Rarity has no say in it.
live top = session.drag?.top else top_for(session.distributions)

fn top_for(both: Distributions) -> F64 {
  var tallest = 0.04
  for height in both.honest.heights + both.fraud.heights { tallest = max(tallest, height) }

  tallest * 1.2
}

fn path_of(outline: Outline, top_height: F64) -> Text {
  if outline.is_stepped {
    plot.steps(outline.heights, top_height)
  } else {
    plot.line(outline.heights, top_height)
  }
}

fn spot_under(event: PointerEvent) -> Spot {
  Spot { x: 100.0 * event.x / event.width, height: @top * (1.0 - event.y / event.height) }
}

// The grips and the rings, as they're drawn from back to front.
const knobs: List<Handle> = [
  :cutoff(:review),
  :cutoff(:decline),
  :peak(:honest, :main),
  :peak(:honest, :second),
  :peak(:fraud, :main),
  :peak(:fraud, :second),
]

fn knob_id(handle: Handle) -> HtmlName {
  match handle {
    :cutoff(line) => "grip-{line.name}"
    :peak(group, part) => "ring-{group.name}-{part.name}"
  }
}

// A knob's ends are half circles.
fn is_on_knob(event: PointerEvent, handle: Handle) -> Bool {
  box = page.rect("#{knob_id(handle)}") else return false
  radius = box.height / 2.0
  x = max((event.client_x - (box.x + box.width / 2.0)).abs() - (box.width / 2.0 - radius), 0.0)
  y = event.client_y - (box.y + radius)
  x * x + y * y <= radius * radius
}

// A browser may send a touch to a neighbor of what's under it, so the knobs are measured first.
fn start_drag(event: PointerEvent) {
  nearby = @pressed.take()
  handle = knobs.last_where(knob => is_on_knob(event, knob)) else nearby else return
  if event.button != 0 { return }
  (pointer, before) = (spot_under(event), session.scenario)
  session.start_drag(Drag {
    handle,
    pointer_id: event.id,
    pressed_at: pointer,
    pointer,
    before,
    top: @top,
  })
}

pub view Curves() {
  <div
    id="plot"
    class="plot"
    on.pointerdown={start_drag(event)}
    on.pointermove={session.continue_drag(event.id, spot_under(event))}
    on.pointerup={session.finish_drag(event.id)}
    on.pointercancel={session.cancel_drag(event.id)}
  >
    <svg
      viewBox="0 0 100 100"
      preserveAspectRatio="none"
      role="img"
      aria-label="The scores of honest and fraudulent applications"
    >
      for decision in Decision.all {
        span = session.scenario.cutoffs.span(decision)
        <rect class="zone {decision.name}" x={span.low} width={span.high - span.low} height="100"/>
      }
      for group in Group.all { <Curve group={group}/> }
      <TrueSize/>
    </svg>
    for line in Line.all { <AdvisedLine line={line}/> }
    for line in Line.all { <CutoffLine line={line}/> }
    for group in Group.all {
      for part in session.distributions.outline(group).parts { <Peak group={group} part={part}/> }
    }
  </div>
}

// An empty `on.pointermove`, here and below, keeps the pointer followed outside the chart.
view Curve(group: Group) {
  live shape = session.scenario.shape(group)
  live outline = session.distributions.outline(group)
  live path = path_of(@outline, @top)

  <g class="curve {group.name}">
    <path class="area" d={plot.area_under(@path)}/>
    <path class="line" d={@path}/>
    for part in @outline.parts {
      <path
        class="part"
        d={plot.area_under(plot.line(@shape.heights_of(part), @top))}
        on.pointerdown={@pressed = :peak(group, part)}
        on.pointermove={}
      />
    }
  </g>
}

// The fraud curve again, on the same scale of people as the honest one.
view TrueSize() {
  live rate = session.scenario.fraud_rate
  live size = F64(@rate) / F64(10_000 - @rate)

  <path
    class="true-size fraud"
    d={plot.area_under(path_of(session.distributions.fraud, @top / @size))}
  />
}

view AdvisedLine(line: Line) {
  live cutoff = session.advised.cutoffs.at(line)
  live is_past_scores = @cutoff == score_count
  live start = if @is_past_scores { "none" } else { "from {@cutoff}" }

  <div
    class="advised {line.name}"
    role="img"
    aria-label="Recommended: {line.name} {@start}"
    style.left="{@cutoff}%"
  >
    <span>
      if @is_past_scores { "none" } else { "{@cutoff}" }
    </span>
  </div>
}

// The keyboard moves a cutoff by the slider below the chart.
view CutoffLine(line: Line) {
  <div
    class="cutoff {line.name}"
    style.left="{session.scenario.cutoffs.at(line)}%"
    on.pointerdown={@pressed = :cutoff(line)}
    on.pointermove={}
  >
    <span class="grip" id={knob_id(:cutoff(line))}><Icon name={icons.chevrons_left_right}/></span>
  </div>
}

view Peak(group: Group, part: Part) {
  live hump = session.scenario.shape(group).hump(part)
  live spot = Handle.peak(group, part).spot(session.scenario)

  fn nudge(event: KeyEvent) {
    entry = handles.nudge(session.scenario, group, part, event.key, event.shift) else return
    if session.drag?.handle != Handle.peak(group, part) { session.enter(entry) }
    event.prevent_default()
  }

  <div
    class="peak {group.name}"
    role="slider"
    tabindex="0"
    aria-label="{group.label} {part.name} peak"
    aria-valuemin="0"
    aria-valuemax="99"
    aria-valuenow={@hump.center}
    aria-valuetext="Score {@hump.center}, spread {@hump.spread / 10}.{@hump.spread % 10}"
    style.left="{@spot.x}%"
    style.bottom="{100.0 * min(@spot.height / @top, 1.0)}%"
    on.pointerdown={@pressed = :peak(group, part)}
    on.pointermove={}
    on.keydown={nudge(event)}
  >
    <div class="ring" id={knob_id(:peak(group, part))}></div>
    if part == :main { <span>{group.label}</span> }
  </div>
}
