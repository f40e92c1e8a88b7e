// Brings a month's figures to 1,000 applications, in whole numbers that still add up.
import ./scenario { Applications }

// The most is the cost of 10,000,000 applications at $1,000,000 each.
pub type Cell = Int where 0 <= it <= 10_000_000_000_000

// Two columns of three rows: first the left one, from the top, and then the right one.
pub type Grid = [Cell; 6]

// How far a figure is from its exact value per 1,000, times the applications.
pub spec fn miss(shown: Int, month: Int, applications: Int) -> Int {
  (shown * applications - month * 1000).abs()
}

// The misses of each cell, each row, each column and the whole grid.
spec fn misses(shown: [Int; 6], month: Grid, applications: Int) -> [Int] {
  [a, b, c, d, e, f] = shown
  [u, v, w, x, y, z] = month
  [
    miss(a, u, applications),
    miss(b, v, applications),
    miss(c, w, applications),
    miss(d, x, applications),
    miss(e, y, applications),
    miss(f, z, applications),
    miss(a + d, u + x, applications),
    miss(b + e, v + y, applications),
    miss(c + f, w + z, applications),
    miss(a + b + c, u + v + w, applications),
    miss(d + e + f, x + y + z, applications),
    miss(a + b + c + d + e + f, u + v + w + x + y + z, applications),
  ]
}

pub spec fn is_near(shown: [Int; 6], month: Grid, applications: Int) -> Bool {
  misses(shown, month, applications).all(it => it < applications)
}

spec fn total_miss(shown: [Int; 6], month: Grid, applications: Int) -> Int {
  misses(shown, month, applications).sum()
}

// A way to round has a bit for each cell, which is set if that cell goes up.
type Way = Int where 0 <= it < 64

fn rounded(month: Grid, applications: Applications, way: Way) -> [Int; 6] {
  [
    month[0] * 1000 / applications + way % 2,
    month[1] * 1000 / applications + way / 2 % 2,
    month[2] * 1000 / applications + way / 4 % 2,
    month[3] * 1000 / applications + way / 8 % 2,
    month[4] * 1000 / applications + way / 16 % 2,
    month[5] * 1000 / applications + way / 32,
  ]
}

// What the cells and the totals are off by, in all. It's none if any is off by one or more.
fn distance(month: Grid, applications: Applications, way: Way) -> Int? {
  claim never panics
  spec grid = rounded(month, applications, way)
  claim (result is not none) == is_near(grid, month, applications)
  claim if result is some(sum) { sum == total_miss(grid, month, applications) }

  shown = rounded(month, applications, way)
  var cells = [0; 6]
  for i in 0..6 { cells[i] = shown[i] * applications - month[i] * 1000 }
  [a, b, c, d, e, f] = cells
  errors = [a, b, c, d, e, f, a + d, b + e, c + f, a + b + c, d + e + f, a + b + c + d + e + f]
  if errors.any(it => it.abs() >= applications) { return none }
  errors.sum(it => it.abs())
}

// The search always finds something. The step has the prover go through the 64 ways.
proof fn some_grid_is_near(month: Grid, applications: Applications) {
  claim any grid: [Int; 6] { is_near(grid, month, applications) }

  [u, v, w, x, y, z] = rounded(month, applications, 0)
  prove any a in [u, u + 1] {
    any b in [v, v + 1] {
      any c in [w, w + 1] {
        any d in [x, x + 1] {
          any e in [y, y + 1] {
            any f in [z, z + 1] { is_near([a, b, c, d, e, f], month, applications) }
          }
        }
      }
    }
  }
}

proof fn a_near_cell_is_down_or_up(shown: Int, month: Cell, applications: Applications) {
  require miss(shown, month, applications) < applications
  claim 0 <= shown - month * 1000 / applications <= 1
}

// The search leaves out no rival.
proof fn a_near_grid_is_tried(grid: [Int; 6], month: Grid, applications: Applications) {
  require is_near(grid, month, applications)
  claim any way: Way { rounded(month, applications, way) == grid }

  down = rounded(month, applications, 0)
  prove every i in 0..6 { 0 <= grid[i] - down[i] <= 1 } by {
    a_near_cell_is_down_or_up(grid[i], month[i], applications)
  }

  way = [0, 1, 2, 3, 4, 5].sum(i => (grid[i] - down[i]) * [1, 2, 4, 8, 16, 32][i])
  prove rounded(month, applications, way) == grid
}

// Rounding each cell to its nearest could show 999 or 1,001 people in all. So this tries all 64
// ways to round them up or down. Of those that leave every cell and total less than one off, it
// takes the one that's off by the least. In a tie, later cells go up first.
pub fn per_thousand(month: Grid, applications: Applications) -> [Int; 6] {
  claim never panics
  claim terminates
  claim is_near(result, month, applications)
  claim every i in 0..6 { 0 <= result[i] <= 1000 * month[i] }
  claim every other: [Int; 6] {
    if is_near(other, month, applications) {
      total_miss(result, month, applications) <= total_miss(other, month, applications)
    }
  }

  var best: (Way, Int)? = none
  for way in 0..64 {
    invariant if best is some((kept, least)) { distance(month, applications, kept) == least }
    invariant every earlier in 0..way {
      if distance(month, applications, earlier) is some(far) {
        best is some((_, least)) and least <= far
      }
    }

    next = distance(month, applications, way) else continue
    if best is some((_, least)) and least < next { continue }
    best = (way, next)
  }

  prove every other: [Int; 6] {
    if is_near(other, month, applications) {
      best is some((_, least)) and least <= total_miss(other, month, applications)
    }
  } by {
    if is_near(other, month, applications) { a_near_grid_is_tried(other, month, applications) }
  }

  proof some_grid_is_near(month, applications)

  (closest, _) = best else panic("some grid is near")
  rounded(month, applications, closest)
}
