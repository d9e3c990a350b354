// Reads a scene file. README.md describes its lines.
import vectors { vec3 }
import ./camera { Lens, Projection, Vector, View, Waypoint }
import ./depth { Bias, format_count, max_bias }
import ./journey { Shot }
import ./limit { Limit }
import ./surfaces { Count, Grid, Surfaces, max_count }

// The projection multiplies two of a scene's numbers, and the product has to fit in an F32.
const largest = 1e15
const smallest = 1e-15

// The largest count is `compare`'s, of both points' depths in every format, and it has to be a
// Size.
const max_samples = Size.largest() / (2 * format_count)

fn can_count(grid: Grid, frames: Count, pairs: Size) -> Bool {
  pairs <= max_samples / grid.columns / grid.rows / frames
}

pub data Pair { name: Text, surfaces: Surfaces, bias: Bias }

// The eye isn't on its target at any stop, or in any frame.
pub data Scene { lens: Lens, grid: Grid, path: List<Waypoint>, frames: Count, pairs: List<Pair> }
  where path.size > 0, can_count(grid, frames, pairs.size)

pub data Mistake { message: Text }

fn Scene.view(self, frame: Int) -> View? { camera.along_path(@path, frame, @frames) }

pub fn Scene.shot(self, pair: Pair, frame: Int) -> Shot {
  view = @view(frame) else panic("every frame was checked when the scene was read")
  Shot(pair.surfaces, @grid, view, @lens, pair.bias)
}

// The camera at one of its stops, whether or not a frame lands there.
pub fn Scene.shot_at(self, pair: Pair, stop: Waypoint) -> Shot {
  view = stop.view() else panic("every stop was checked when the scene was read")
  Shot(pair.surfaces, @grid, view, @lens, pair.bias)
}

pub fn Scene.pair_named(self, name: Str) -> Pair {
  @pairs.first_where(pair => pair.name == name) else {
    names = @pairs.map(pair => pair.name).join(", ")
    fail Mistake { message: "no pair is named '{name}' (the scene has {names})" }
  }
}

pub fn Scene.with_near(self, near: Limit) -> Scene {
  Scene { ..self, lens: Lens { ..@lens, near } }
}

pub fn check_limits(near: Limit, far: Limit) {
  if not (near.rounded >= F32(smallest)) {
    fail Mistake { message: "near must be at least {smallest}" }
  }

  if near.rounded >= far.rounded { fail Mistake { message: "near must be less than far" } }
}

// The rest of a line, as names that are each followed by numbers.
type Fields { values: Map<Text, List<Text>> }

fn Fields.read(words: [Str], names: [Str]) -> Fields {
  var values = Map<Text, List<Text>>(), current: Str? = none
  for word in words {
    if names.has(word) {
      if values.has(word) { fail Mistake { message: "{word} is given twice" } }
      values[word] = []
      current = word
    } else if current is some(name) and not word[0].is_letter() {
      values.get_or_insert(name, []).push(word)
    } else {
      fail Mistake { message: "unexpected '{word}' (this line takes {names.join(", ")})" }
    }
  }

  Fields { values }
}

fn Fields.numbers(self, name: Str) -> List<F64> {
  words = @values.get(name) else fail Mistake { message: "{name} is missing" }
  words.map(word => {
    number = word.to_float() else fail Mistake { message: "'{word}' isn't a number" }
    if number.abs() > largest {
      fail Mistake { message: "{name} is too large: a number can't be beyond ±1e15" }
    }

    number
  })
}

fn Fields.vector(self, name: Str) -> Vector {
  [x, y, z] = @numbers(name) else fail Mistake { message: "{name} takes three numbers" }
  vec3(x, y, z)
}

fn Fields.number(self, name: Str) -> F64 {
  [number] = @numbers(name) else fail Mistake { message: "{name} takes one number" }
  number
}

fn Fields.positive(self, name: Str) -> F64 {
  number = @number(name)
  if number < smallest {
    fail Mistake { message: "{name} must be at least {smallest}" }
  }

  number
}

fn Fields.count(self, name: Str) -> Count {
  number = @number(name)
  if number == number.floor() and number.to_int(1, max_count) is some(count) { return count }
  fail Mistake { message: "{name} must be a whole number from 1 to {max_count.with_commas()}" }
}

// Even a number that's too large for any other field is told this rule.
fn Fields.bias(self) -> Bias {
  words = @values.get("bias") else return 0
  [word] = words else fail Mistake { message: "bias takes one number" }
  if word.to_float() is some(number)
      and number == number.floor()
      and number.to_int(-max_bias, max_bias) is some(bias) {
    return bias
  }

  fail Mistake { message: "bias must be a whole number from {-max_bias} to {max_bias}" }
}

fn read_lens(words: [Str]) -> Lens {
  fields = Fields.read(words, ["fov", "height", "aspect", "near", "far"])
  projection: Projection = match (fields.values.has("fov"), fields.values.has("height")) {
    (true, false) => :perspective(fields.positive("fov"))
    (false, true) => :orthographic(fields.positive("height"))
    else => fail Mistake { message: "give either fov (perspective) or height (orthographic)" }
  }

  if projection is :perspective(fov) and fov >= 180.0 {
    fail Mistake { message: "fov must be less than 180 degrees" }
  }

  (near, far) = (Limit(fields.positive("near")), Limit(fields.positive("far")))
  check_limits(near, far)
  aspect = if fields.values.has("aspect") { fields.positive("aspect") } else { 16.0 / 9.0 }
  Lens { projection, aspect, near, far }
}

data Sampling { grid: Grid, frames: Count }

fn read_sampling(words: [Str]) -> Sampling {
  fields = Fields.read(words, ["columns", "rows", "frames"])
  grid = Grid { columns: fields.count("columns"), rows: fields.count("rows") }
  Sampling { grid, frames: fields.count("frames") }
}

fn read_waypoint(words: [Str]) -> Waypoint {
  fields = Fields.read(words, ["eye", "target"])
  waypoint = Waypoint { eye: fields.vector("eye"), target: fields.vector("target") }
  if waypoint.view() is none { fail Mistake { message: "the eye is on its target" } }
  waypoint
}

fn read_pair(words: [Str]) -> Pair {
  name = words.first() else fail Mistake { message: "a pair needs a name" }
  if not name.chars.all(c => c is 'a'..='z' | 'A'..='Z' | '0'..='9' | '-' | '_') or name[0] == '-' {
    fail Mistake { message: "a pair's name is letters, digits, _ and -, and can't start with -" }
  }

  fields = Fields.read(words[1..], ["corner", "across", "along", "gap", "bias"])
  (start_gap, end_gap) = match fields.numbers("gap") {
    [gap] => (gap, gap)
    [start, end] => (start, end)
    else => fail Mistake { message: "gap takes one or two numbers" }
  }

  (across, along) = (fields.vector("across"), fields.vector("along"))
  surfaces = Surfaces.of(fields.vector("corner"), across, along, start_gap, end_gap)
    else fail Mistake { message: "across and along span no area" }
  Pair { name, surfaces, bias: fields.bias() }
}

// What the lines so far have said.
type Draft {
  lens: Lens? = none,
  sampling: Sampling? = none,
  path: List<Waypoint> = [],
  pairs: Map<Text, Pair> = Map(),
}

fn Draft.read_line(edit self, line: Str) {
  words = line.cut('#').0.words().list()
  kind = words.first() else return
  match kind {
    "lens" if @lens is none => @lens = read_lens(words[1..])
    "samples" if @sampling is none => @sampling = read_sampling(words[1..])
    "lens" | "samples" => fail Mistake { message: "there's already a {kind} line" }
    "camera" => @path.push(read_waypoint(words[1..]))
    "pair" => {
      pair = read_pair(words[1..])
      if @pairs.has(pair.name) {
        fail Mistake { message: "there's already a pair {pair.name}" }
      }

      @pairs[pair.name] = pair
    }
    else => fail Mistake { message: "expected lens, samples, camera or pair, but found '{kind}'" }
  }
}

pub fn parse(text: Str) -> Scene {
  var draft = Draft {}
  for index, line in text.trim_prefix("\u{feff}").lines() {
    draft.read_line(line) catch e { fail Mistake { message: "line {index + 1}: {e.message}" } }
  }

  lens = draft.lens else fail Mistake { message: "the scene has no lens line" }
  sampling = draft.sampling else fail Mistake { message: "the scene has no samples line" }
  if draft.path.is_empty() { fail Mistake { message: "the scene has no camera line" } }
  if draft.pairs.is_empty() { fail Mistake { message: "the scene has no pair line" } }

  Sampling { grid, frames } = sampling
  pairs = draft.pairs.values()
  if not can_count(grid, frames, pairs.size) {
    rule = "columns × rows × frames × pairs can't be above {max_samples.with_commas()}"
    fail Mistake { message: "the scene has too many samples: {rule}" }
  }

  scene = Scene { lens, grid, path: draft.path, frames, pairs }
  for frame in 0..frames {
    if scene.view(frame) is none {
      fail Mistake { message: "the eye passes through its target in frame {frame}" }
    }
  }

  scene
}
