// The drawing in the score chart, whose curves and cutoffs can be dragged. pressing.stet decides
// which of them a press takes.
import icons { Icon }
import ./cutoffs { Decision, Line }
import ./distributions { Distributions, Outline }
import ./handles { Handle }
import ./histogram { score_count }
import ./plot
import ./population { Group }
import ./pressing { knob_id, note_sent_to }
import ./session
import ./shape { Part }

// The share of a group at one score that reaches the top of the chart. Rarity has no say in it.
live top = session.drag?.top else top_for(session.distributions)

fn top_for(both: Distributions) -> F64 {
  var tallest = 0.04
  for height in both.honest.heights + both.fraud.heights { tallest = max(tallest, height) }

  tallest * 1.2
}

fn path_of(outline: Outline, top_height: F64) -> Text {
  if outline.is_stepped {
    plot.steps(outline.heights, top_height)
  } else {
    plot.line(outline.heights, top_height)
  }
}

pub view Curves() {
  <div
    id="plot"
    class="plot"
    on.pointerdown={pressing.press(event, @top)}
    on.pointermove={session.continue_drag(event.id, pressing.spot_under(event, @top))}
    on.pointerup={session.finish_drag(event.id)}
    on.pointercancel={session.cancel_drag(event.id)}
  >
    <svg
      viewBox="0 0 100 100"
      preserveAspectRatio="none"
      role="img"
      aria-label="The scores of honest and fraudulent applications"
    >
      for decision in Decision.all {
        span = session.scenario.cutoffs.span(decision)
        <rect class="zone {decision.name}" x={span.low} width={span.high - span.low} height="100"/>
      }
      for group in Group.all { <Curve group={group}/> }
      <TrueSize/>
    </svg>
    for line in Line.all { <AdvisedLine line={line}/> }
    for handle in pressing.back_to_front key knob_id(handle) {
      match handle {
        :cutoff(line) => <CutoffLine line={line}/>
        :peak(group, part) => <Peak group={group} part={part}/>
      }
    }
  </div>
}

// An empty `on.pointermove`, here and below, keeps the pointer followed outside the chart.
view Curve(group: Group) {
  live shape = session.scenario.shape(group)
  live outline = session.distributions.outline(group)
  live path = path_of(@outline, @top)

  <g class="curve {group.name}">
    <path class="area" d={plot.area_under(@path)}/>
    <path class="line" d={@path}/>
    for part in @outline.parts {
      <path
        class="part"
        d={plot.area_under(plot.line(@shape.heights_of(part), @top))}
        on.pointerdown={note_sent_to(:peak(group, part))}
        on.pointermove={}
      />
    }
  </g>
}

// The fraud curve again, on the same scale of people as the honest one.
view TrueSize() {
  live rate = session.scenario.fraud_rate
  live size = F64(@rate) / F64(10_000 - @rate)

  <path
    class="true-size fraud"
    d={plot.area_under(path_of(session.distributions.fraud, @top / @size))}
  />
}

view AdvisedLine(line: Line) {
  live cutoff = session.advised.cutoffs.at(line)
  live is_past_scores = @cutoff == score_count
  live start = if @is_past_scores { "none" } else { "from {@cutoff}" }

  <div
    class="advised {line.name}"
    role="img"
    aria-label="Recommended: {line.name} {@start}"
    style.left="{@cutoff}%"
  >
    <span>
      if @is_past_scores { "none" } else { "{@cutoff}" }
    </span>
  </div>
}

// The keyboard moves a cutoff by the slider below the chart.
view CutoffLine(line: Line) {
  <div
    class="cutoff {line.name}"
    style.left="{session.scenario.cutoffs.at(line)}%"
    on.pointerdown={note_sent_to(:cutoff(line))}
    on.pointermove={}
  >
    <span class="grip" id={knob_id(:cutoff(line))}><Icon name={icons.chevrons_left_right}/></span>
  </div>
}

view Peak(group: Group, part: Part) {
  live hump = session.scenario.shape(group).hump(part)
  live spot = Handle.peak(group, part).spot(session.scenario)

  fn nudge(event: KeyEvent) {
    entry = handles.nudge(session.scenario, group, part, event.key, event.shift) else return
    if session.drag?.handle != Handle.peak(group, part) { session.enter(entry) }
    event.prevent_default()
  }

  <div
    class="peak {group.name}"
    role="slider"
    tabindex="0"
    aria-label="{group.label} {part.name} peak"
    aria-valuemin="0"
    aria-valuemax="99"
    aria-valuenow={@hump.center}
    aria-valuetext="Score {@hump.center}, spread {@hump.spread / 10}.{@hump.spread % 10}"
    style.left="{@spot.x}%"
    style.bottom="{100.0 * min(@spot.height / @top, 1.0)}%"
    on.pointerdown={note_sent_to(:peak(group, part))}
    on.pointermove={}
    on.keydown={nudge(event)}
  >
    <div class="ring" id={knob_id(:peak(group, part))}></div>
    if part == :main { <span>{group.label}</span> }
  </div>
}
