// Finds the squares that may meet a given one, without looking at them all.
import ./geometry { Length, Point }

pub type CellSize = Int where it >= 1

// An upright square that reaches this far from its center on each side.
pub data Square { center: Point, reach: Length }

pub spec fn squares_meet(a: Square, b: Square) -> Bool {
  (a.center.x - b.center.x).abs() <= a.reach + b.reach
    and (a.center.y - b.center.y).abs() <= a.reach + b.reach
}

type Cell = (Int, Int)

// The cells that a square lies on, from `left` to `right` and `bottom` to `top` inclusive.
data Span { left: Int, right: Int, bottom: Int, top: Int }

fn Square.span(self, cell_size: CellSize) -> Span {
  Span {
    left: (@center.x - @reach).floor_div(cell_size),
    right: (@center.x + @reach).floor_div(cell_size),
    bottom: (@center.y - @reach).floor_div(cell_size),
    top: (@center.y + @reach).floor_div(cell_size),
  }
}

spec fn covers(span: Span, cell: Cell) -> Bool {
  span.left <= cell.0 <= span.right and span.bottom <= cell.1 <= span.top
}

fn Span.cells(self) -> List<Cell> {
  claim every cell: Cell {
    if covers(self, cell) { result.has(cell) }
  }

  var cells = List<Cell>()
  for x in @left..@right + 1 {
    for y in @bottom..@top + 1 { cells.push((x, y)) }
  }

  cells
}

spec fn lists(cells: Map<Cell, List<Size>>, cell: Cell, index: Int) -> Bool {
  cells.get(cell) is some(indexes) and any listed in indexes { listed == index }
}

pub type Grid {
  cell_size: CellSize,
  pub readonly squares: List<Square>,
  cells: Map<Cell, List<Size>>,
}
  // Each square is listed in every cell that it lies on.
  claim every index, square in @squares {
    every cell: Cell {
      if covers(square.span(@cell_size), cell) { lists(@cells, cell, index) }
    }
  }

pub fn Grid.new(cell_size: CellSize) -> Grid {
  claim result.squares.is_empty()

  Grid { cell_size, squares: [], cells: Map() }
}

pub fn Grid.add(edit self, square: Square) {
  claim @squares == old @squares + [square]

  list_in(edit @cells, square.span(@cell_size).cells(), @squares.size)
  @squares.push(square)
}

fn list_in(edit cells: Map<Cell, List<Size>>, chosen: [Cell], index: Size) {
  claim every cell in chosen { lists(cells, cell, index) }
  claim every cell: Cell, other: Int {
    if lists(old cells, cell, other) { lists(cells, cell, other) }
  }

  for done, next in chosen {
    invariant every cell in chosen[..done] { lists(cells, cell, index) }
    invariant every cell: Cell, other: Int {
      if lists(old cells, cell, other) { lists(cells, cell, other) }
    }

    cells.get_or_insert(next, []).push(index)
  }
}

// Returns the indexes of the squares that meet this one, with some others and some repeats.
pub fn Grid.near(self, square: Square) -> List<Size> {
  claim every index, other in @squares {
    if squares_meet(square, other) { result.has(index) }
  }

  chosen = square.span(@cell_size).cells()
  found = listed_in(@cells, chosen)
  prove every index, other in @squares {
    if squares_meet(square, other) { found.has(index) }
  } by {
    share_a_cell(square, other, @cell_size)
  }

  found
}

fn listed_in(cells: Map<Cell, List<Size>>, chosen: [Cell]) -> List<Size> {
  claim every cell in chosen {
    every index: Size {
      if lists(cells, cell, index) { result.has(index) }
    }
  }

  var found = List<Size>()
  for next in chosen {
    if cells.get(next) is some(indexes) { found.extend(indexes) }
  }

  found
}

spec fn first_shared(a: Span, b: Span) -> Cell { (max(a.left, b.left), max(a.bottom, b.bottom)) }

proof fn share_a_cell(a: Square, b: Square, cell_size: CellSize) {
  claim if squares_meet(a, b) {
    cell = first_shared(a.span(cell_size), b.span(cell_size))
    covers(a.span(cell_size), cell) and covers(b.span(cell_size), cell)
  }

  share_on_one_axis(a.center.x, a.reach, b.center.x, b.reach, cell_size)
  share_on_one_axis(a.center.y, a.reach, b.center.y, b.reach, cell_size)
}

proof fn share_on_one_axis(a: Int, a_reach: Length, b: Int, b_reach: Length, cell_size: CellSize) {
  claim if (a - b).abs() <= a_reach + b_reach {
    max((a - a_reach).floor_div(cell_size), (b - b_reach).floor_div(cell_size))
      <= min((a + a_reach).floor_div(cell_size), (b + b_reach).floor_div(cell_size))
  }
}

test "a square is found from any cell that it lies on, and not from far away" {
  var grid = Grid(100)
  grid.add(Square { center: Point { x: 0, y: 0 }, reach: 250 })
  center = Point { x: each(-260, 0, 260), y: each(-260, 0, 260) }
  expect grid.near(Square { center, reach: 10 }).has(0)
  expect grid.near(Square { center: Point { x: 900, y: 0 }, reach: 10 }).is_empty()
}
