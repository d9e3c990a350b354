import ./surfaces { max_count }

pub type Index = Int where 0 <= it <= max_count

// The columns, rows or frames from `from` up to `to`, but not `to` itself.
pub data Span { from: Index, to: Index } where from <= to

pub fn Span.first(count: Index) -> Span { Span { from: 0, to: count } }

pub fn Span.size(self) -> Index { @to - @from }

pub fn Span.halves(self) -> (Span, Span) {
  middle = @from + @size() / 2
  (Span { from: @from, to: middle }, Span { from: middle, to: @to })
}
