// The things on the score chart that can be dragged.
import ./histogram { score_count }
import ./scenario { Group, Scenario }
import ./shape { Part, max_spread, min_spread }

pub type Handle = review_line | decline_line | peak(group: Group, part: Part)

// `x` runs from 0 to 100, and `height` is a share of a group.
pub data Spot { x: F64, height: F64 = 0.0 }

pub fn Handle.spot(self, scenario: Scenario) -> Spot {
  match self {
    :review_line => Spot { x: F64(scenario.cutoffs.review_from) }
    :decline_line => Spot { x: F64(scenario.cutoffs.decline_from) }
    :peak(group, part) => {
      shape = scenario.shape(group)
      Spot { x: F64(shape.hump(part).center) + 0.5, height: shape.peak(part) }
    }
  }
}

fn Handle.move_to(self, edit scenario: Scenario, spot: Spot) {
  cutoff = spot.x.round().to_int_clamped(0, score_count)
  score = spot.x.floor().to_int_clamped(0, score_count - 1)
  match self {
    :review_line => scenario.cutoffs = scenario.cutoffs.reviewing_from(cutoff)
    :decline_line => scenario.cutoffs = scenario.cutoffs.declining_from(cutoff)
    :peak(group, part) => scenario.shape(group).pull(part, score, spot.height)
  }
}

// Whether two scenarios differ in nothing but the cutoffs, or the one hump, that this handle moves.
pub spec fn Handle.is_only_change(self, before: Scenario, after: Scenario) -> Bool {
  :peak(moved_group, moved_part) = self
    else return after == Scenario { ..before, cutoffs: after.cutoffs }
  after == Scenario { ..before, honest: after.honest, fraud: after.fraud } and every group: Group {
    (was, now) = (before.shape(group), after.shape(group))
    now.second_percent == was.second_percent and every part: Part {
      (group, part) == (moved_group, moved_part) or now.hump(part) == was.hump(part)
    }
  }
}

// `scenario`, with this handle where it is in `source`.
fn Handle.placed_as_in(self, source: Scenario, take scenario: Scenario) -> Scenario {
  match self {
    :review_line | :decline_line => scenario.cutoffs = source.cutoffs
    :peak(group, part) => {
      edit hump = scenario.shape(group).hump(part)
      hump = source.shape(group).hump(part)
    }
  }

  scenario
}

// The chart's `top` is held still during a drag, so that a peak stays under the pointer.
pub data Drag { handle: Handle, pointer_id: Int, pressed_at: Spot, before: Scenario, top: F64 }

// Each move starts again from `before`, so a cutoff that was pushed aside springs back. The rest
// comes from `current`, since a key or a second finger may have changed it during the drag.
pub fn Drag.scenario_at(self, pointer: Spot, current: Scenario) -> Scenario {
  claim @handle.is_only_change(current, result)

  start = @handle.spot(@before)
  height = min(start.height + pointer.height - @pressed_at.height, @top)
  var moved = @before
  @handle.move_to(edit moved, Spot { x: start.x + pointer.x - @pressed_at.x, height })
  @handle.placed_as_in(moved, current)
}

pub fn Drag.dropped(self, current: Scenario) -> Scenario {
  claim @handle.is_only_change(current, result)

  @handle.placed_as_in(@before, current)
}

// How far a key moves a hump's center and its spread.
table steps_for(key: Str) -> (Int, Int)? {
  "ArrowLeft"  => (-1, 0)
  "ArrowRight" => (1, 0)
  "ArrowUp"    => (0, -5)
  "ArrowDown"  => (0, 5)
  else         => none
}

// Returns none for a key that doesn't move a peak.
pub fn nudged(take scenario: Scenario, group: Group, part: Part, key: Str) -> Scenario? {
  claim if result is some(next) { Handle.peak(group, part).is_only_change(old scenario, next) }

  (sideways, wider) = try steps_for(key)
  edit hump = scenario.shape(group).hump(part)
  hump.center = (hump.center + sideways).clamp(0, score_count - 1)
  hump.spread = (hump.spread + wider).clamp(min_spread, max_spread)
  scenario
}
