// Brings a month's figures to 1,000 applications, in whole numbers that still add up.
import ./cutoffs { Decision }
import ./scenario { Applications }

// People or dollars, for each decision.
pub data Column { accept: Size, review: Size, decline: Size }

pub fn Column.of(figure: fn(Decision) -> Size) -> Column {
  Column { accept: figure(:accept), review: figure(:review), decline: figure(:decline) }
}

pub fn Column.at(self, decision: Decision) -> Size {
  match decision {
    :accept => @accept
    :review => @review
    :decline => @decline
  }
}

pub fn Column.total(self) -> Int { @accept + @review + @decline }

// Two columns, which have to add up across as well as down.
pub data Grid { left: Column, right: Column }

// The most that a month's figure can be is the cost of 10,000,000 applications at $1,000,000 each.
const max_figure = 10_000_000_000_000

pub fn Column.fits_a_month(self) -> Bool {
  @accept <= max_figure and @review <= max_figure and @decline <= max_figure
}

// A grid that can be rounded without overflow.
pub type Month = Grid where it.left.fits_a_month() and it.right.fits_a_month()

// How far a figure is from its exact value per 1,000, times the applications.
pub spec fn miss(shown: Int, month: Int, applications: Int) -> Int {
  (shown * applications - month * 1000).abs()
}

// The misses of each cell, each column, each row and the whole grid.
spec fn misses(shown: Grid, month: Grid, applications: Int) -> [Int] {
  (left, right) = (shown.left, shown.right)
  [
    miss(left.accept, month.left.accept, applications),
    miss(left.review, month.left.review, applications),
    miss(left.decline, month.left.decline, applications),
    miss(right.accept, month.right.accept, applications),
    miss(right.review, month.right.review, applications),
    miss(right.decline, month.right.decline, applications),
    miss(left.total(), month.left.total(), applications),
    miss(right.total(), month.right.total(), applications),
    miss(left.accept + right.accept, month.left.accept + month.right.accept, applications),
    miss(left.review + right.review, month.left.review + month.right.review, applications),
    miss(left.decline + right.decline, month.left.decline + month.right.decline, applications),
    miss(left.total() + right.total(), month.left.total() + month.right.total(), applications),
  ]
}

pub spec fn is_near(shown: Grid, month: Grid, applications: Int) -> Bool {
  misses(shown, month, applications).all(it => it < applications)
}

spec fn total_miss(shown: Grid, month: Grid, applications: Int) -> Int {
  misses(shown, month, applications).sum()
}

// A way to round has a bit for each cell, which is set if that cell goes up. The left column has
// the low three, from the top.
type Way = Int where 0 <= it < 64

fn rounded(month: Month, applications: Applications, way: Way) -> Grid {
  Grid {
    left: Column {
      accept: month.left.accept * 1000 / applications + way % 2,
      review: month.left.review * 1000 / applications + way / 2 % 2,
      decline: month.left.decline * 1000 / applications + way / 4 % 2,
    },
    right: Column {
      accept: month.right.accept * 1000 / applications + way / 8 % 2,
      review: month.right.review * 1000 / applications + way / 16 % 2,
      decline: month.right.decline * 1000 / applications + way / 32,
    },
  }
}

// How far over its exact value each cell is, times the applications.
fn excesses(shown: Column, month: Column, applications: Applications) -> [Int; 3] {
  [
    shown.accept * applications - month.accept * 1000,
    shown.review * applications - month.review * 1000,
    shown.decline * applications - month.decline * 1000,
  ]
}

// What the cells and the totals are off by, in all. It's none if any is off by one or more.
fn distance(month: Month, applications: Applications, way: Way) -> Int? {
  claim never panics
  spec grid = rounded(month, applications, way)
  claim (result is not none) == is_near(grid, month, applications)
  claim if result is some(sum) { sum == total_miss(grid, month, applications) }

  shown = rounded(month, applications, way)
  [a, b, c] = excesses(shown.left, month.left, applications)
  [d, e, f] = excesses(shown.right, month.right, applications)
  errors = [a, b, c, d, e, f, a + d, b + e, c + f, a + b + c, d + e + f, a + b + c + d + e + f]
  if errors.any(it => it.abs() >= applications) { return none }
  errors.sum(it => it.abs())
}

// The search always finds something. The step has the prover go through the 64 ways.
proof fn some_grid_is_near(month: Month, applications: Applications) {
  claim any grid: Grid { is_near(grid, month, applications) }

  prove any a in [0, 1] {
    any b in [0, 2] {
      any c in [0, 4] {
        any d in [0, 8] {
          any e in [0, 16] {
            any f in [0, 32] {
              is_near(rounded(month, applications, a + b + c + d + e + f), month, applications)
            }
          }
        }
      }
    }
  }
}

proof fn a_near_cell_is_down_or_up(shown: Int, month: Size, applications: Applications) {
  require miss(shown, month, applications) < applications
  claim 0 <= shown - month * 1000 / applications <= 1
  claim shown <= 1000 * month
}

// The search leaves out no rival.
proof fn a_near_grid_is_tried(grid: Grid, month: Month, applications: Applications) {
  require is_near(grid, month, applications)
  claim any way: Way { rounded(month, applications, way) == grid }

  down = rounded(month, applications, 0)
  prove every decision: Decision {
    0 <= grid.left.at(decision) - down.left.at(decision) <= 1
      and 0 <= grid.right.at(decision) - down.right.at(decision) <= 1
  } by {
    a_near_cell_is_down_or_up(grid.left.at(decision), month.left.at(decision), applications)
    a_near_cell_is_down_or_up(grid.right.at(decision), month.right.at(decision), applications)
  }

  way = bits(grid.left, down.left) + 8 * bits(grid.right, down.right)
  prove rounded(month, applications, way) == grid
}

spec fn bits(shown: Column, down: Column) -> Int {
  shown.accept - down.accept + 2 * (shown.review - down.review) + 4 * (shown.decline - down.decline)
}

// Rounding each cell to its nearest could show 999 or 1,001 people in all. So this tries all 64
// ways to round them up or down. Of those that leave every cell and total less than one off, it
// takes the one that's off by the least. In a tie, the right column goes up before the left, and a
// stricter decision before a milder one.
pub fn per_thousand(month: Month, applications: Applications) -> Grid {
  claim never panics
  claim terminates
  claim is_near(result, month, applications)
  claim every decision: Decision {
    result.left.at(decision) <= 1000 * month.left.at(decision)
      and result.right.at(decision) <= 1000 * month.right.at(decision)
  }

  claim every other: Grid {
    if is_near(other, month, applications) {
      total_miss(result, month, applications) <= total_miss(other, month, applications)
    }
  }

  var best: (Way, Int)? = none
  for way in 0..64 {
    invariant if best is some((kept, least)) { distance(month, applications, kept) == least }
    invariant every earlier in 0..way {
      if distance(month, applications, earlier) is some(far) {
        best is some((_, least)) and least <= far
      }
    }

    next = distance(month, applications, way) else continue
    if best is some((_, least)) and least < next { continue }
    best = (way, next)
  }

  prove every other: Grid {
    if is_near(other, month, applications) {
      best is some((_, least)) and least <= total_miss(other, month, applications)
    }
  } by {
    if is_near(other, month, applications) { a_near_grid_is_tried(other, month, applications) }
  }

  proof some_grid_is_near(month, applications)

  (closest, _) = best else panic("some grid is near")
  shown = rounded(month, applications, closest)
  prove every decision: Decision {
    shown.left.at(decision) <= 1000 * month.left.at(decision)
      and shown.right.at(decision) <= 1000 * month.right.at(decision)
  } by {
    a_near_cell_is_down_or_up(shown.left.at(decision), month.left.at(decision), applications)
    a_near_cell_is_down_or_up(shown.right.at(decision), month.right.at(decision), applications)
  }

  shown
}

// The misses of a column's cells and of its total.
spec fn column_misses(shown: Column, month: Column, applications: Int) -> [Int] {
  [
    miss(shown.accept, month.accept, applications),
    miss(shown.review, month.review, applications),
    miss(shown.decline, month.decline, applications),
    miss(shown.total(), month.total(), applications),
  ]
}

const empty = Column { accept: 0, review: 0, decline: 0 }

// Beside an empty column, each row is just its cell, and the whole grid is just the column.
proof fn misses_count_twice(shown: Column, month: Column, applications: Applications) {
  spec alone = column_misses(shown, month, applications)
  spec grid = Grid { left: shown, right: empty }
  spec exact = Grid { left: month, right: empty }
  claim total_miss(grid, exact, applications) == 2 * alone.sum()
  claim is_near(grid, exact, applications) == alone.all(it => it < applications)
}

// The same for one column, by the same search, since the closest grid has the closest column.
pub fn column_per_thousand(month: Column, applications: Applications) -> Column {
  require month.fits_a_month()
  claim never panics
  claim terminates
  claim column_misses(result, month, applications).all(it => it < applications)
  claim every other: Column {
    rival = column_misses(other, month, applications)
    if rival.all(it => it < applications) {
      column_misses(result, month, applications).sum() <= rival.sum()
    }
  }

  shown = per_thousand(Grid { left: month, right: empty }, applications)
  proof misses_count_twice(shown.left, month, applications)
  prove every other: Column {
    rival = column_misses(other, month, applications)
    if rival.all(it => it < applications) {
      column_misses(shown.left, month, applications).sum() <= rival.sum()
    }
  } by {
    misses_count_twice(other, month, applications)
  }

  shown.left
}
