// The part of a question that a tile's bounds have answered, and the part that's still open.
import ./census { Heading }
import ./depth { Format, format_count }
import ./journey { Outcome }
import ./question { Question }
import ./tally { Survey }

pub type Settlement {
  pub readonly asked: Question,
  pub readonly open: Question,

  // For each format that's settled, the outcome of all the pairs in view.
  pub readonly outcomes: [Outcome?; format_count] = [none; format_count],
}
  // A format that was asked for is either open or settled, so it's never counted twice.
  claim every index in 0..format_count {
    Int(@open.wants(Format.all[index])) + Int(@outcomes[index] is not none)
      == Int(@asked.wants(Format.all[index]))
  }

pub inline fn Settlement.new(asked: Question) -> Settlement { Settlement { asked, open: asked } }

// If the format is open, this settles it with the outcome that `find` returns, if any.
pub inline fn Settlement.try_format(edit self, format: Format, find: fn() -> Outcome?) {
  if not @open.wants(format) { return }
  outcome = find() else return
  @outcomes[Int(format)] = outcome
  @open = @open.without(format)
}

pub inline fn Settlement.close_points(edit self) { @open = @open.without_points() }

// Counts a tile's pairs in the formats that are settled.
pub inline fn Settlement.add_to(self, edit found: Survey, in_view: Size, size: Size) {
  claim every index in 0..format_count {
    found.tallies[index].total()
      == (old found).tallies[index].total()
        + if @asked.wants(Format.all[index]) and not @open.wants(Format.all[index]) {
          size
        } else {
          0
        }
  }

  claim every heading: Heading {
    found.count(heading)
      == (old found).count(heading)
        + if @outcomes[Int(heading.format)] is some(outcome) {
          census.share(heading, outcome, size, size - in_view)
        } else {
          0
        }
  }

  for index in 0..format_count {
    if @outcomes[index] is some(outcome) {
      found.tallies[index].record(outcome, in_view)
      found.tallies[index].record(:out_of_view, size - in_view)
    }
  }
}
