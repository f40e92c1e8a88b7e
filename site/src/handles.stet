// The things on the score chart that can be dragged.
import ./cutoffs { Line }
import ./entry { Entry, with_entry }
import ./histogram { score_count }
import ./population { Group }
import ./scenario { Scenario }
import ./shape { Hump, Part, max_spread, min_spread }

pub type Handle = cutoff(Line) | peak(group: Group, part: Part)

// `x` runs from 0 to 100, and `height` is a share of a group.
pub data Spot { x: F64, height: F64 = 0.0 }

pub fn Handle.spot(self, scenario: Scenario) -> Spot {
  match self {
    :cutoff(line) => Spot { x: F64(scenario.cutoffs.at(line)) }
    :peak(group, part) => {
      shape = scenario.shape(group)
      Spot { x: F64(shape.hump(part).center) + 0.5, height: shape.peak(part) }
    }
  }
}

// Whether two scenarios differ in nothing but what this handle moves. That's one hump, or one
// cutoff, which pushes the other no further than it must.
spec fn Handle.is_only_change(self, before: Scenario, after: Scenario) -> Bool {
  match self {
    :cutoff(:review) => after == Scenario { ..before, cutoffs: after.cutoffs }
      and after.cutoffs.decline_from == max(before.cutoffs.decline_from, after.cutoffs.review_from)
    :cutoff(:decline) => after == Scenario { ..before, cutoffs: after.cutoffs }
      and after.cutoffs.review_from == min(before.cutoffs.review_from, after.cutoffs.decline_from)
    :peak(moved_group, moved_part) => after
        == Scenario { ..before, honest: after.honest, fraud: after.fraud }
      and every group: Group {
        (was, now) = (before.shape(group), after.shape(group))
        now.second_percent == was.second_percent and every part: Part {
          (group, part) == (moved_group, moved_part) or now.hump(part) == was.hump(part)
        }
      }
  }
}

// The chart's `top` is held still during a drag, so that a peak stays under the pointer.
pub data Drag {
  handle: Handle,
  pointer_id: Int,
  pressed_at: Spot,
  pointer: Spot,
  before: Scenario,
  top: F64,
}

// What letting go now would enter.
pub fn Drag.entry(self) -> Entry {
  claim every scenario: Scenario {
    @handle.is_only_change(scenario, with_entry(scenario, result))
  }

  start = @handle.spot(@before)
  x = start.x + @pointer.x - @pressed_at.x
  height = min(start.height + @pointer.height - @pressed_at.height, @top)
  match @handle {
    :cutoff(line) => :cutoff(line, x.round().to_int_clamped(0, score_count))
    :peak(group, part) => {
      var shape = copy @before.shape(group)
      shape.pull(part, x.floor().to_int_clamped(0, score_count - 1), height)
      :hump(group, part, shape.hump(part))
    }
  }
}

// How far a key moves a hump's center and its spread. The fine steps are as fine as a drag's.
table steps_for(key: Str, is_fine: Bool) -> (Int, Int)? {
  "ArrowLeft"  | _     => (-1, 0)
  "ArrowRight" | _     => (1, 0)
  "ArrowUp"    | false => (0, -5)
  "ArrowUp"    | true  => (0, -1)
  "ArrowDown"  | false => (0, 5)
  "ArrowDown"  | true  => (0, 1)
  _            | _     => none
}

// Returns none for a key that doesn't move a peak.
pub fn nudge(scenario: Scenario, group: Group, part: Part, key: Str, is_fine: Bool) -> Entry? {
  claim if result is some(entry) {
    Handle.peak(group, part).is_only_change(scenario, with_entry(scenario, entry))
  }

  (sideways, wider) = try steps_for(key, is_fine)
  hump = scenario.shape(group).hump(part)
  center = (hump.center + sideways).clamp(0, score_count - 1)
  spread = (hump.spread + wider).clamp(min_spread, max_spread)
  Entry.hump(group, part, Hump { center, spread })
}
