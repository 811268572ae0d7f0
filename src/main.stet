// tire-sets [FILE]
//
// Reads a weekend's request as JSON, and prints who gets which tires.
import cli
import io
import system
import ./printing
import /tires { Request }

// Divides a car's tire sets among practice, qualifying and the race plans.
data Options {
  file: cli.File?,  // the weekend as JSON, or standard input if it's left out
  max_dead_ends: Size = tires.default_max_dead_ends,  // how hard to search on each question
}

Options is cli.Cli { file as "FILE" }

table Failure | exit_code: u8 {
  impossible  | 1
  bad_input   | 2
  output_lost | 3
  undecided   | 4
}

fn report_error(failure: Failure, message: Str) -> u8 {
  io.report(failure.exit_code, "tire-sets: {system.unquoted_line(message)}")
}

fn main() -> u8 {
  options = cli.read<Options>("tire-sets") catch e { return cli.report(e) }
  source = io.reader_or_stdin(options.file?.path()).read_all() catch e {
    return report_error(:bad_input, "{e}")
  }

  entered = Request.from_json(source) catch e { return report_error(:bad_input, "{e}") }
  shown = tires.allocate(entered, options.max_dead_ends) catch e {
    return match e {
      tires.Invalid(mistake) => report_error(:bad_input, "{mistake}")
      tires.Impossible(reason) => report_error(:impossible, "{reason}")
      tires.Undecided(reason) => report_error(:undecided, "{reason}; raise --max-dead-ends")
    }
  }

  io.with_stdout(add => add(printing.format(shown))) catch e {
    return report_error(:output_lost, "the output is incomplete: {e}")
  }

  0
}
