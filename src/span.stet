import ./surfaces { Count, Grid, max_count }

pub type Index = Int where 0 <= it <= max_count

// The columns, rows or frames from `from` up to `to`, but not `to` itself.
pub data Span { from: Index, to: Index } where from <= to

pub fn Span.first(count: Index) -> Span { Span { from: 0, to: count } }

pub fn Span.size(self) -> Index { @to - @from }

pub spec fn Span.has(self, index: Int) -> Bool { @from <= index < @to }

pub spec fn Span.contains(self, part: Span) -> Bool { @from <= part.from and part.to <= @to }

// Whether two spans make up this one, in either order, with no gap or overlap.
pub spec fn Span.is_cut_into(self, a: Span, b: Span) -> Bool {
  (a.from == @from and a.to == b.from and b.to == @to)
    or (b.from == @from and b.to == a.from and a.to == @to)
}

pub fn Span.halves(self) -> (Span, Span) {
  middle = @from + @size() / 2
  (Span { from: @from, to: middle }, Span { from: middle, to: @to })
}

// Returns run number `index` of `length` items. It's shorter at the span's end, and empty past it.
pub fn Span.chunk(self, index: Size, length: Size) -> Span {
  Span { from: min(@from + index * length, @to), to: min(@from + (index + 1) * length, @to) }
}

// Cuts the span into `most` nearly equal parts, or into single items if it has fewer than that.
pub fn Span.parts(self, most: Count) -> List<Span> {
  claim (result.size == 0) == (@size() == 0)
  claim if result.size > 0 {
    result[0].from == @from and result[result.size - 1].to == @to
  }

  claim every part in 1..result.size { result[part].from == result[part - 1].to }

  count = min(most, @size())
  List.filled_by(count, part => {
    Span { from: @from + part * @size() / count, to: @from + (part + 1) * @size() / count }
  })
}

// A rectangle of a surface's samples. They're numbered from 0, along each row in turn.
pub data Tile { columns: Span, rows: Span }

pub fn Tile.whole(grid: Grid) -> Tile {
  Tile { columns: Span.first(grid.columns), rows: Span.first(grid.rows) }
}

pub fn Tile.size(self) -> Size { @rows.size() * @columns.size() }

pub spec fn Tile.has(self, column: Int, row: Int) -> Bool {
  @columns.has(column) and @rows.has(row)
}

pub spec fn Tile.is_cut_into(self, first: Tile, second: Tile) -> Bool {
  (first.rows == @rows
      and second.rows == @rows
      and @columns.is_cut_into(first.columns, second.columns))
    or (first.columns == @columns
      and second.columns == @columns
      and @rows.is_cut_into(first.rows, second.rows))
}

pub spec fn Tile.contains(self, part: Tile) -> Bool {
  @columns.contains(part.columns) and @rows.contains(part.rows)
}

// Returns the column and the row of a sample.
pub inline fn Tile.cell(self, number: Int) -> (Int, Int) {
  (@columns.from + number % @columns.size(), @rows.from + number / @columns.size())
}

pub spec fn Tile.column_of(self, number: Int) -> Int {
  @columns.from + number % max(@columns.size(), 1)
}

pub spec fn Tile.row_of(self, number: Int) -> Int { @rows.from + number / max(@columns.size(), 1) }

pub spec fn Tile.number_of(self, column: Int, row: Int) -> Int {
  claim if @has(column, row) {
    0 <= result < @size() and @column_of(result) == column and @row_of(result) == row
  }

  (row - @rows.from) * @columns.size() + column - @columns.from
}

test "parts cover a span with no gap, overlap or empty part" (whole: Span, most: u8) {
  var next = whole.from
  for part in whole.parts(Int(most) + 1) {
    expect part.from == next and part.size() > 0
    next = part.to
  }

  expect next == whole.to
}
