// The shape of one group's scores. It says nothing about how many people are in the group.
import json { Json }
import ./histogram { Amount, Histogram, Score, max_weight, score_count }

pub const min_spread = 20
pub const max_spread = 300

// A standard deviation, in tenths of a score.
pub type Spread = Int where min_spread <= it <= max_spread

// A bell curve, which is cut off at both ends of the scale.
pub data Hump { center: Score, spread: Spread }
Hump is Json

pub type SecondPercent = Int where 0 <= it <= 50

pub data Shape { main: Hump, second: Hump, second_percent: SecondPercent = 0 }
Shape is Json

pub type Part = main | second

fn Hump.bell(self, score: Int) -> F64 {
  deviations = F64(score - @center) * 10.0 / F64(@spread)
  (-0.5 * deviations * deviations).exp()
}

// The share of the hump that is at its central score.
fn Hump.peak(self) -> F64 {
  var area = 0.0
  for score in 0..score_count { area += @bell(score) }
  1.0 / area
}

pub fn Shape.hump(self, part: Part) -> edit Hump {
  match part {
    :main => @main
    :second => @second
  }
}

// The parts that have anyone in them.
pub fn Shape.parts(self) -> List<Part> {
  if @second_percent == 0 { [:main] } else { [:main, :second] }
}

fn Shape.share(self, part: Part) -> F64 {
  percent = if part == :second { @second_percent } else { 100 - @second_percent }
  F64(percent) / 100.0
}

// The share of the whole group that one hump puts at its central score.
pub fn Shape.peak(self, part: Part) -> F64 { @share(part) * @hump(part).peak() }

// The share of the whole group that one hump puts at each score.
pub fn Shape.heights_of(self, part: Part) -> List<F64> {
  peak = @peak(part)
  List.filled_by(score_count, score => peak * @hump(part).bell(score))
}

// The share of the group at each score. These add up to one.
pub fn Shape.heights(self) -> List<F64> {
  (main, second) = (@heights_of(:main), @heights_of(:second))
  List.filled_by(score_count, score => main[score] + second[score])
}

// The heights in billionths. Every count is worked out from these, in whole numbers. It's the
// running total that's rounded, so a long thin tail keeps its weight.
pub fn Shape.weights(self) -> Histogram {
  claim result.total() == max_weight

  heights = @heights()
  var weights = List<Amount>(), share = 0.0, so_far: Amount = 0
  for score in 0..score_count - 1 {
    invariant weights.size == score and weights.sum() == so_far

    share += heights[score]
    next = (share * F64(max_weight)).round().to_int_clamped(so_far, max_weight)
    weights.push(next - so_far)
    so_far = next
  }

  weights.push(max_weight - so_far)
  Histogram.of(weights)
}

// Puts a hump's peak as near as it can go to the given point. The hump keeps its area, so pulling
// it up makes it narrower.
pub fn Shape.pull(edit self, part: Part, center: Score, height: F64) {
  wanted = height / @share(part)
  humps = List.filled_by(max_spread - min_spread + 1, i => Hump { center, spread: min_spread + i })
  first_lower = humps.partition_point(hump => hump.peak() >= wanted)
  neighbors = humps[max(first_lower - 1, 0)..min(first_lower + 1, humps.size)]
  nearest =
    neighbors.min_by(hump => (hump.peak() - wanted).abs()) else panic("there are no spreads")
  edit hump = @hump(part)
  hump = nearest
}
