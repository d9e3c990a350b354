// Counts of what happened to a set of sampled pairs.
import ./census { Heading }
import ./depth { Format, format_count }
import ./journey { Outcome, Shot }
import ./lanes { Mask }
import ./question { Question }
import ./span { Tile }

pub data Tally { correct: Size = 0, tied: Size = 0, reversed: Size = 0, out_of_view: Size = 0 }

pub spec fn Tally.total(self) -> Int { @correct + @tied + @reversed + @out_of_view }

pub spec fn Tally.count(self, outcome: Outcome) -> Int {
  match outcome {
    :correct => @correct
    :tied => @tied
    :reversed => @reversed
    :out_of_view => @out_of_view
  }
}

pub fn Tally.flickering(self) -> Int { @tied + @reversed }

pub fn Tally.in_view(self) -> Int { @correct + @tied + @reversed }

pub fn Tally.record(edit self, outcome: Outcome, pairs: Size = 1) {
  match outcome {
    :correct => @correct += pairs
    :tied => @tied += pairs
    :reversed => @reversed += pairs
    :out_of_view => @out_of_view += pairs
  }
}

pub fn Tally.plus(self, other: Tally) -> Tally {
  Tally {
    correct: @correct + other.correct,
    tied: @tied + other.tied,
    reversed: @reversed + other.reversed,
    out_of_view: @out_of_view + other.out_of_view,
  }
}

// How many stored depths were the same in the SIMD and plain versions, and how many weren't.
pub data Matches { same: Size = 0, different: Size = 0 }

pub inline fn Matches.note(edit self, compared: Mask, equal: Mask) {
  @same += (compared & equal).count_ones()
  @different += (compared & ~equal).count_ones()
}

pub fn Matches.plus(self, other: Matches) -> Matches {
  Matches { same: @same + other.same, different: @different + other.different }
}

pub data Survey {
  tallies: [Tally; format_count] = [Tally {}; format_count],

  // These two cover each point that's in view, whether or not its partner is.
  visible_points: Size = 0,
  nearest: F32 = F32.infinity(),

  // This stays empty unless the survey is audited.
  audited: Matches = Matches {},
}

pub spec fn Survey.count(self, heading: Heading) -> Int {
  @tallies[Int(heading.format)].count(heading.outcome)
}

// Whether the four counts add up to `pairs`, in every format.
pub spec fn Survey.accounts_for(self, pairs: Int) -> Bool {
  every index in 0..format_count { @tallies[index].total() == pairs }
}

// Whether they add up to `pairs` in every format that was asked for, and to 0 in the others.
pub spec fn Survey.answers(self, asked: Question, pairs: Int) -> Bool {
  every index in 0..format_count {
    @tallies[index].total() == if asked.wants(Format.all[index]) { pairs } else { 0 }
  }
}

// Whether they add up to `pairs` more than `before` in every format that was asked for, and to no
// more in the others.
pub spec fn Survey.adds(self, before: Survey, asked: Question, pairs: Int) -> Bool {
  every index in 0..format_count {
    @tallies[index].total()
      == before.tallies[index].total() + if asked.wants(Format.all[index]) { pairs } else { 0 }
  }
}

// Whether each of a tile's samples has been added to `before` once, under its own outcome, in just
// the formats that were asked for.
pub spec fn Survey.adds_census(
  self,
  before: Survey,
  asked: Question,
  shot: Shot,
  tile: Tile,
) -> Bool {
  every heading: Heading {
    @count(heading)
      == before.count(heading)
        + if asked.wants(heading.format) { census.of_tile(heading, shot, tile) } else { 0 }
  }
}

// Leaves out any audit, and what wasn't asked for.
pub fn Survey.only(self, asked: Question) -> Survey {
  claim every index in 0..format_count {
    result.tallies[index] == if asked.wants(Format.all[index]) { @tallies[index] } else { Tally {} }
  }

  var kept = if asked.wants_points {
    Survey { ..self, audited: Matches {} }
  } else {
    Survey { tallies: @tallies }
  }

  for index in 0..format_count {
    if not asked.wants(Format.all[index]) { kept.tallies[index] = Tally {} }
  }

  kept
}

pub fn Survey.tally(self, format: Format) -> Tally { @tallies[Int(format)] }

pub fn Survey.plus(self, other: Survey) -> Survey {
  claim every index in 0..format_count {
    result.tallies[index].total() == @tallies[index].total() + other.tallies[index].total()
  }

  claim every heading: Heading {
    result.count(heading) == @count(heading) + other.count(heading)
  }

  var tallies = @tallies
  for index in 0..format_count { tallies[index] = @tallies[index].plus(other.tallies[index]) }
  Survey {
    tallies,
    visible_points: @visible_points + other.visible_points,
    nearest: if other.nearest < @nearest { other.nearest } else { @nearest },
    audited: @audited.plus(other.audited),
  }
}
