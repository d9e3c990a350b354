// Reads the command line and the scene file, and prints what the command makes of them.
import cli
import io
import parallel
import system
import ./compare { Comparison }
import ./depth { Format }
import ./flicker_map { Subject }
import ./least_bias
import ./limit { Limit }
import ./near_limit
import ./question
import ./report
import ./scene { Mistake, Pair, Scene }
import ./story
import ./survey

// Shows where nearly touching surfaces will flicker.
data Options {
  near: Limit?,  // use this near limit in place of the scene's
  command: Command,
}

type Command =
  | report(scene: cli.File)  // count the correct, tied and reversed pairs in each depth format
  | map(scene: cli.File, MapOptions)  // draw where the ties and reversals are
  | trace(scene: cli.File, TraceOptions)  // print one sample's journey, step by step
  | near(scene: cli.File, NearOptions)  // suggest a better near limit
  | bias(scene: cli.File, BiasOptions)  // find the least depth bias that cures each pair
  | compare(scene: cli.File)  // time the SIMD and plain versions, and compare their stored depths

data MapOptions {
  format: Format = :int24,  // the depth format
  pair: Text?,              // draw only this pair
  frame: Int?,              // draw this frame, counting from 0, and not the worst
}

data TraceOptions {
  format: Format = :int24,  // the depth format
  pair: Text?,              // the pair of surfaces (the first by default)
  frame: Int = 0,           // the frame, counting from 0
  column: Int?,             // the sample's column, counting from 0 (the middle by default)
  row: Int?,                // the sample's row, counting from 0 (the middle by default)
}

data NearOptions {
  pair: Text?,  // answer for this pair, without hiding the others
}

data BiasOptions {
  pair: Text?,  // show only this pair
}

Options is cli.Cli { near as "--near N", command as "COMMAND" }
MapOptions is cli.Cli { format as "--format", pair as "--pair NAME" }
TraceOptions is cli.Cli { format as "--format", pair as "--pair NAME" }
NearOptions is cli.Cli { pair as "--pair NAME" }
BiasOptions is cli.Cli { pair as "--pair NAME" }

fn Command.scene_file(self) -> cli.File {
  match self {
    :report(file) | :compare(file) => file
    :map(file, _) | :trace(file, _) | :near(file, _) | :bias(file, _) => file
  }
}

fn load(file: cli.File, near: Limit?) -> Scene {
  loaded = scene.parse(io.read_text(file.path()))
  limit = near else return loaded
  scene.check_limits(limit, loaded.lens.far)
  loaded.with_near(limit)
}

fn check_index(option: Str, index: Int, count: Int) {
  if not (0 <= index < count) {
    fail Mistake { message: "{option} must be from 0 to {count - 1}" }
  }
}

fn chosen_pairs(loaded: Scene, pair_option: Text?) -> List<Pair> {
  if pair_option is some(name) { [loaded.pair_named(name)] } else { loaded.pairs }
}

fn draw_maps(loaded: Scene, options: MapOptions, near_option: Limit?) -> Text {
  if options.frame is some(frame) { check_index("--frame", frame, loaded.frames) }
  maps = chosen_pairs(loaded, options.pair).map(pair => {
    Subject { scene: loaded, pair, format: options.format, near_option }.draw(options.frame)
  })

  "{maps.join("\n")}\n{flicker_map.legend}\n"
}

fn trace_sample(loaded: Scene, options: TraceOptions) -> Text {
  pair = if options.pair is some(name) { loaded.pair_named(name) } else { loaded.pairs[0] }
  column = options.column else (loaded.grid.columns / 2)
  row = options.row else (loaded.grid.rows / 2)
  check_index("--frame", options.frame, loaded.frames)
  check_index("--column", column, loaded.grid.columns)
  check_index("--row", row, loaded.grid.rows)

  steps = story.tell(loaded.shot(pair, options.frame), column, row, options.format)
  "{pair.name}, frame {options.frame}, column {column}, row {row}\n{steps}"
}

fn suggest_limit(loaded: Scene, options: NearOptions) -> Text {
  name = options.pair else return near_limit.text(loaded)
  near_limit.text(loaded, loaded.pair_named(name))
}

fn find_biases(loaded: Scene, options: BiasOptions) -> Text {
  parallel.map(chosen_pairs(loaded, options.pair), pair => least_bias.text(loaded, pair)).join("\n")
}

data Output { text: Text, exit_code: u8 = 0 }

fn Output.of(comparison: Comparison) -> Output {
  Output { text: comparison.table(), exit_code: if comparison.agrees() { 0 } else { 1 } }
}

fn run(options: Options) -> Output {
  loaded = load(options.command.scene_file(), options.near)
  text = match options.command {
    :report(_) => report.text(loaded, survey.of_scene(loaded, question.all_counts))
    :map(_, chosen) => draw_maps(loaded, chosen, options.near)
    :trace(_, chosen) => trace_sample(loaded, chosen)
    :near(_, chosen) => suggest_limit(loaded, chosen)
    :bias(_, chosen) => find_biases(loaded, chosen)
    :compare(_) => return Output.of(compare.run(loaded))
  }

  Output { text }
}

fn complain(exit_code: u8, message: Str) -> u8 {
  io.report(exit_code, "flicker: {system.unquoted_line(message)}")
}

fn main() -> u8 {
  // Unless its output is lost, `compare` exits with 1 if it found a difference, and else with 0.
  claim every compare.run(_) returned found {
    spec is_same = found.depths.different == 0
      and found.report_depths.different == 0
      and found.simd_surveys == found.plain_surveys
      and found.report_surveys.map(each => each.tallies)
        == found.plain_surveys.map(each => each.tallies)
    result
      == if io.with_stdout returned _ {
        if is_same { 0 } else { 1 }
      } else {
        3
      }
  }

  options = cli.read<Options>("flicker") catch e { return cli.report(e) }
  output = run(options) catch failure {
    return match failure {
      Mistake(mistake) => complain(2, mistake.message)
      io.Error(e) => complain(2, "{e}")
    }
  }

  io.with_stdout(add => add(output.text)) catch e { return complain(3, "output was lost: {e}") }
  output.exit_code
}
