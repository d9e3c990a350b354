// Draws where ties and reversals are: along the camera's path, and over the surface in one frame.
import parallel
import ./depth { Format }
import ./limit { Limit }
import ./question
import ./scene { Pair, Scene }
import ./span { Span }
import ./survey { Region }
import ./tally { Tally }
import ./wording

// These fit a terminal that's 80 columns wide.
const timeline_width = 64
const map_width = 36
const map_height = 16

pub const legend = """
  Of the pairs in view:  . none   : up to 10%   + up to 50%   * most   # all
  A blank is out of view. Column 0 is at the left, and row 0 at the bottom.
  """

table Shade   | symbol: Str {
  unseen      | " "
  clean       | "."
  few         | ":"
  many        | "+"
  most        | "*"
  all_of_them | "#"
}

fn shade(count: Size, in_view: Int) -> Shade {
  // Even one sample among millions leaves a mark, and nothing else does.
  claim (result is :unseen | :clean) == (count == 0)

  if count == 0 {
    return if in_view == 0 { :unseen } else { :clean }
  }

  if count == in_view { return :all_of_them }
  if count * 10 <= in_view { :few } else if count * 2 <= in_view { :many } else { :most }
}

fn ties(cells: [Tally]) -> Text {
  cells.map(cell => shade(cell.tied, cell.in_view()).symbol).join("")
}

fn reversals(cells: [Tally]) -> Text {
  cells.map(cell => shade(cell.reversed, cell.in_view()).symbol).join("")
}

// What one map is about. `near_option` is the --near that the scene's limit came from, if any.
pub data Subject { scene: read Scene, pair: read Pair, format: Format, near_option: Limit? = none }

fn Subject.tally(self, region: Region) -> Tally {
  survey.of_region(@scene, @pair, region, question.counts_in(@format)).tally(@format)
}

fn Subject.frame(self, frame: Int) -> Region {
  Region { ..Region.whole(@scene), frames: Span { from: frame, to: frame + 1 } }
}

fn timeline(by_frame: [Tally]) -> Text {
  cells = Span.first(by_frame.size).parts(timeline_width).map(frames => {
    var sum = Tally {}
    for tally in by_frame[frames.from..frames.to] { sum = sum.plus(tally) }
    sum
  })

  """
    Along the path, from frame 0 to frame {by_frame.size - 1}:
    tied      |{ties(cells)}|
    reversed  |{reversals(cells)}|
    """
}

fn Subject.surface(self, frame: Region) -> Text {
  strips = frame.columns.parts(map_width)
  (left, right) = ("tied".pad_end(strips.size + 2), "reversed")
  var lines: List<Text> = ["{left}  {right}"]
  for rows in reverse frame.rows.parts(map_height) {
    cells = parallel.map(strips, columns => @tally(Region { ..frame, rows, columns }))
    lines.push("|{ties(cells)}|  |{reversals(cells)}|")
  }

  lines.join("\n")
}

// Narrows a region down to its first sample that `wanted` accepts. It has to have one.
fn Subject.example(self, within: Region, wanted: fn(Tally) -> Bool) -> Text {
  var region = within
  while region.size() > 1 {
    (first, second) = region.halves()
    region = if wanted(@tally(first)) { first } else { second }
  }

  place = "--frame {region.frames.from} --column {region.columns.from} --row {region.rows.from}"
  near = if @near_option is some(limit) { " --near {limit}" } else { "" }
  "--pair {@pair.name} {place} --format {@format.label}{near}"
}

// With no frame, it shows the one in which the most pairs flicker, or else the most are in view.
pub fn Subject.draw(self, chosen_frame: Int?) -> Text {
  by_frame = parallel.filled_by(@scene.frames, frame => @tally(@frame(frame)))
  worst = by_frame.find_min_by(tally => (-tally.flickering(), -tally.in_view()))
    else panic("a scene has a frame")
  frame = chosen_frame else worst
  (tally, region) = (by_frame[frame], @frame(frame))
  counts = "{tally.tied.with_commas()} tied and {tally.reversed.with_commas()} reversed"
  var text = """
    {@pair.name} in {@format.label}{wording.bias_note(@pair)}

    {timeline(by_frame)}

    Frame {frame} has {counts}, of {tally.in_view().with_commas()} in view:
    {@surface(region)}

    """

  if tally.tied > 0 {
    text.add("Trace a tie:      {@example(region, part => part.tied > 0)}\n")
  }

  if tally.reversed > 0 {
    text.add("Trace a reversal: {@example(region, part => part.reversed > 0)}\n")
  }

  text
}
