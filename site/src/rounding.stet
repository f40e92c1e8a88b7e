// Brings a month's figures to 1,000 applications, in whole numbers that still add up.
import ./scenario { Applications }

// The most is the cost of 10,000,000 applications at $1,000,000 each.
pub type Cell = Int where 0 <= it <= 10_000_000_000_000

// Two columns of three rows: first the left one, from the top, and then the right one.
pub type Grid = [Cell; 6]

// What the cells are off by, and then what that does to the total of each row, of each column and
// of the whole grid.
fn with_totals(errors: [Int; 6]) -> [Int; 12] {
  [a, b, c, d, e, f] = errors
  [a, b, c, d, e, f, a + d, b + e, c + f, a + b + c, d + e + f, a + b + c + d + e + f]
}

// Rounding each cell to its nearest could show 999 or 1,001 people in all. So this tries all 64
// ways to round them up or down. Of those that leave every cell and total less than one off, it
// takes the one that's off by the least. In a tie, later cells go up first.
pub fn per_thousand(month: Grid, applications: Applications) -> [Int; 6] {
  var best: (Int, [Int; 6])? = none
  for ups in 0..64 {
    var shown = [0; 6], errors = [0; 6]
    for i in 0..6 {
      shown[i] = month[i] * 1000 / applications + ((ups >> i) & 1)
      errors[i] = shown[i] * applications - month[i] * 1000
    }

    all = with_totals(errors)
    if all.any(it => it.abs() >= applications) { continue }
    distance = all.sum(it => it.abs())
    if best is some((least, _)) and least < distance { continue }
    best = (distance, shown)
  }

  (best else panic("some way always fits")).1
}
