// Surveys a block of samples one pair at a time. The SIMD version has to agree with this.
import ./camera { Lens }
import ./depth { Format, format_count }
import ./journey { Sample, Shot }
import ./span { Span }
import ./surfaces { max_count }
import ./tally { Survey }

fn record(edit survey: Survey, sample: Sample, lens: Lens) {
  claim every index in 0..format_count {
    survey.tallies[index].total() == (old survey).tallies[index].total() + 1
  }

  for index in 0..format_count {
    survey.tallies[index].record(sample.outcome(lens, Format.all[index]))
  }

  for point in [sample.first, sample.second] {
    if point.place(lens) is not :in_view { continue }
    survey.visible_points += 1
    if point.distance < survey.nearest { survey.nearest = point.distance }
  }
}

pub fn survey(shot: Shot, columns: Span, rows: Span) -> Survey {
  claim result.accounts_for(rows.size() * columns.size())

  var found = Survey {}
  for row in rows.from..rows.to {
    for column in columns.from..columns.to {
      invariant found.accounts_for((row - rows.from) * columns.size() + column - columns.from)

      record(edit found, shot.sample(column, row), shot.lens)
    }
  }

  found
}

// Returns the stored depths of part of a row: the first point's and the second's for each column.
pub fn stored_depths(shot: Shot, columns: Span, row: Int, format: Format) -> List<(u32, u32)> {
  require 0 <= row < max_count

  List.filled_by(columns.size(), offset => {
    sample = shot.sample(columns.from + offset, row)
    (sample.first.stored(format), sample.second.stored(format))
  })
}
