// Reads the command line and the scene file, and prints what the command makes of them.
import cli
import io
import system
import ./compare
import ./report
import ./scene { Mistake, Scene }
import ./survey

// Shows where nearly touching surfaces will flicker.
data Options {
  near: F32?,  // use this near limit in place of the scene's
  command: Command,
}

type Command =
  | report(scene: cli.File)   // count the correct, tied and reversed pairs in each depth format
  | compare(scene: cli.File)  // time the SIMD and plain versions, and compare their stored depths

Options is cli.Cli { command as "COMMAND" }

fn load(file: cli.File, near: F32?) -> Scene {
  loaded = scene.parse(io.read_text(file.path()))
  limit = near else return loaded
  scene.check_limits(limit, loaded.lens.far)
  loaded.with_near(limit)
}

data Output { text: Text, exit_code: u8 = 0 }

fn run(options: Options) -> Output {
  match options.command {
    :report(file) => {
      loaded = load(file, options.near)
      Output { text: report.text(loaded, survey.of_scene(loaded)) }
    }
    :compare(file) => {
      comparison = compare.run(load(file, options.near))
      Output { text: comparison.text, exit_code: if comparison.agrees { 0 } else { 1 } }
    }
  }
}

fn complain(exit_code: u8, message: Str) -> u8 {
  io.report(exit_code, "flicker: {system.unquoted_line(message)}")
}

fn main() -> u8 {
  options = cli.read<Options>("flicker") catch e { return cli.report(e) }
  output = run(options) catch failure {
    return match failure {
      Mistake(mistake) => complain(2, mistake.message)
      io.Error(e) => complain(2, "{e}")
    }
  }

  io.with_stdout(add => add(output.text)) catch e { return complain(3, "output was lost: {e}") }
  output.exit_code
}
