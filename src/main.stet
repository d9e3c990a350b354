// Reads the command line and the scene file, and prints what the command makes of them.
import cli
import io
import system
import ./compare
import ./depth { Format }
import ./flicker_map { Subject }
import ./report
import ./scene { Mistake, Pair, Scene }
import ./survey

// Shows where nearly touching surfaces will flicker.
data Options {
  near: F32?,  // use this near limit in place of the scene's
  command: Command,
}

type Command =
  | report(scene: cli.File)  // count the correct, tied and reversed pairs in each depth format
  | map(scene: cli.File, MapOptions)  // draw where the ties and reversals are
  | compare(scene: cli.File)  // time the SIMD and plain versions, and compare their stored depths

data MapOptions {
  format: Format = :int24,  // the depth format
  pair: Text?,              // draw only this pair
  frame: Int?,              // draw this frame, counting from 0, and not the worst
}

Options is cli.Cli { command as "COMMAND" }
MapOptions is cli.Cli { format as "--format", pair as "--pair NAME" }

fn load(file: cli.File, near: F32?) -> Scene {
  loaded = scene.parse(io.read_text(file.path()))
  limit = near else return loaded
  scene.check_limits(limit, loaded.lens.far)
  loaded.with_near(limit)
}

fn check_index(option: Str, index: Int, count: Int) {
  if not (0 <= index < count) {
    fail Mistake { message: "{option} must be from 0 to {count - 1}" }
  }
}

fn draw_maps(loaded: Scene, options: MapOptions) -> Text {
  if options.frame is some(frame) { check_index("--frame", frame, loaded.views.size) }
  pairs: List<Pair> = if options.pair is some(name) {
    [loaded.pair_named(name)]
  } else {
    loaded.pairs
  }

  maps =
    pairs.map(pair => Subject { scene: loaded, pair, format: options.format }.draw(options.frame))
  "{maps.join("\n")}\n{flicker_map.legend}\n"
}

data Output { text: Text, exit_code: u8 = 0 }

fn run(options: Options) -> Output {
  match options.command {
    :report(file) => {
      loaded = load(file, options.near)
      Output { text: report.text(loaded, survey.of_scene(loaded)) }
    }
    :map(file, chosen) => Output { text: draw_maps(load(file, options.near), chosen) }
    :compare(file) => {
      comparison = compare.run(load(file, options.near))
      Output { text: comparison.text, exit_code: if comparison.agrees { 0 } else { 1 } }
    }
  }
}

fn complain(exit_code: u8, message: Str) -> u8 {
  io.report(exit_code, "flicker: {system.unquoted_line(message)}")
}

fn main() -> u8 {
  options = cli.read<Options>("flicker") catch e { return cli.report(e) }
  output = run(options) catch failure {
    return match failure {
      Mistake(mistake) => complain(2, mistake.message)
      io.Error(e) => complain(2, "{e}")
    }
  }

  io.with_stdout(add => add(output.text)) catch e { return complain(3, "output was lost: {e}") }
  output.exit_code
}
