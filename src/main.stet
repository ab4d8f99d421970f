// pit [--no-maps] [MODEL]
//
// Reads a block model, and prints its most valuable open pit beside the one that the old method
// digs.
import cli
import io
import system
import ./comparison { Comparison }
import ./maps
import ./model_file
import ./report

// Finds the most valuable open pit in a block model, and compares it with the old method's pit.
data Options {
  model: cli.FileOrDash?,  // the block model, which is read from standard input if none is named
  no_maps: Bool,           // print only the figures
}

Options is cli.Cli { model as "MODEL" }

type Failure { exit_code: u8, message: Text }

fn read_text(file: cli.FileOrDash?) -> Text {
  bytes = io.reader_or_stdin(file?.path()).read_all() catch e {
    fail Failure { exit_code: 2, message: "{e}" }
  }

  // A stray byte is harmless in a comment. Anywhere else, it's refused with its line's number.
  bytes.utf8_lossy()
}

fn whole_page(comparison: Comparison, no_maps: Bool) -> Text {
  claim result.ends_with(report.figures(comparison))

  pictures = if no_maps { "" } else { "{maps.draw(comparison)}\n" }
  pictures + report.figures(comparison)
}

fn run(options: Options) {
  // Nothing is printed until both pits have passed their checks, and then only the page for the
  // model that was read. So a crash or a failed check can't leave a part of a report behind.
  claim before io.write_stdout(page) {
    any read_text(_) returned text {
      any Comparison.of(_) returned comparison {
        model_file.parse(text) returns model
          and comparison.model == model
          and page == whole_page(comparison, options.no_maps).bytes
      }
    }
  }

  claim never uses Stdout except [io.write_stdout]
  claim io.write_stdout.calls.size <= 1
  claim if succeeds { io.write_stdout returned _ }

  text = read_text(options.model)
  model = model_file.parse(text) catch e { fail Failure { exit_code: 1, message: e.message() } }

  comparison = Comparison.of(model) catch _ {
    fail Failure {
      exit_code: 4,
      message: "the old module's pit isn't safe, so it can't be compared",
    }
  }

  io.write_stdout(whole_page(comparison, options.no_maps)) catch e {
    fail Failure { exit_code: 3, message: "the output is incomplete: {e}" }
  }
}

fn main() -> u8 {
  // Nothing is printed but one report or the help, and a failed run never exits with 0.
  claim never uses Stdout except [run, cli.read, cli.report]
  claim run.calls.size <= 1
  claim if result == 0 { run returned _ or cli.report returned 0 }

  options = cli.read<Options>("pit") catch e { return cli.report(e) }
  run(options) catch failure {
    return io.report(failure.exit_code, "pit: {system.unquoted_line(failure.message)}")
  }

  0
}
