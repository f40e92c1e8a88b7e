// These tests list a grid's cells: first the left column, from the top, and then the right one.
type Cell = Int where 0 <= it <= max_figure
type Cells = [Cell; 6]

fn column(cells: [Cell]) -> Column {
  Column { accept: cells[0], review: cells[1], decline: cells[2] }
}

fn cells_of(shown: Column) -> List<Int> { [shown.accept, shown.review, shown.decline] }

fn cells_per_thousand(month: Cells, applications: Applications) -> List<Int> {
  shown = per_thousand(Grid { left: column(month[..3]), right: column(month[3..]) }, applications)
  cells_of(shown.left) + cells_of(shown.right)
}

// Which of the six cells make up each figure: the cells, the rows, the columns and the whole.
const rows_and_columns: List<List<Int>> = [[0, 3], [1, 4], [2, 5], [0, 1, 2], [3, 4, 5]]

const figures: List<List<Int>> =
  List.filled_by(6, i => [i]) + rows_and_columns + [[0, 1, 2, 3, 4, 5]]

// How far each figure is from its exact value, times the applications.
fn misses(shown: [Int], month: Cells, applications: Int) -> List<Int> {
  figures.map(cells => {
    (cells.sum(i => shown[i]) * applications - cells.sum(i => Int(month[i])) * 1000).abs()
  })
}

// The slow model tries three numbers around each cell's exact value.
fn expect_closest(month: Cells, applications: Applications) {
  found = misses(cells_per_thousand(month, applications), month, applications)
  expect found.all(it => it < applications)
  for way in 0..3.pow(6) {
    rival = List.filled_by(6, i => month[i] * 1000 / applications - 1 + way / 3.pow(i) % 3)
    other = misses(rival, month, applications)
    expect other.any(it => it >= applications) or found.sum() <= other.sum()
  }
}

test "no grid that adds up is closer" (month: Cells, applications: Applications) {
  expect_closest(month, applications)
}

test "a month's people come to 1,000" (people: [u16; 6]) {
  month: Cells = [Int(people[0]) + 1, people[1], people[2], people[3], people[4], people[5]]
  expect cells_per_thousand(month, month.sum()).sum() == 1000
  expect_closest(month, month.sum())
}

test "each cell is its nearest whenever those add up" {
  expect cells_per_thousand([93_831, 4082, 1087, 114, 181, 705], 100_000) == [938, 41, 11, 1, 2, 7]
  expect cells_per_thousand([1, 0, 0, 0, 0, 0], 2000) == [1, 0, 0, 0, 0, 0]
}

test "in a tie, later cells go up first" {
  expect cells_per_thousand([1, 1, 1, 0, 0, 0], 3) == [333, 333, 334, 0, 0, 0]
  expect cells_per_thousand([1999, 0, 0, 1, 0, 0], 2000) == [999, 0, 0, 1, 0, 0]
}

// Each cell is 166.67, each row 333.33 and each column 500.
test "the rows and the columns both stay close" {
  expect cells_per_thousand([1, 1, 1, 1, 1, 1], 6) == [167, 166, 167, 166, 167, 167]
}

test "the largest costs are exact" {
  expect cells_per_thousand([9_999_999_000_000, 0, 999_999, 0, 0, 0], 10_000_000)
    == [999_999_900, 0, 100, 0, 0, 0]
}

test "a column alone adds up too, and a stricter decision goes up first" {
  expect cells_of(column_per_thousand(column([1, 1, 1]), 3)) == [333, 333, 334]
}
