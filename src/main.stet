// descendants [FILE] [--seed N]
//
// Reads a scenario, simulates it, and prints the family trees, replays and final outputs.
import cli
import io
import system
import ./genealogy { Genealogy }
import ./parser { Invalid }
import ./printout
import ./scenario { Scenario }
import ./simulation
import ./totals { Totals }

// Simulates a pipeline that tracks every descendant of each input, and replays what's lost. Reads
// the scenario from FILE, or else from standard input.
data Options {
  file: cli.File?,
  seed: Int = 1,  // chooses the network's delays, losses and repeats
}

Options is cli.Cli { file as "FILE", seed as "--seed N" }

fn load(file: cli.File?) -> Scenario {
  bytes = io.reader_or_stdin(file?.path()).read_all()
  parser.parse(bytes.utf8() else fail Invalid { line: none, message: "the scenario isn't UTF-8" })
}

// Prints the message on standard error, with any control characters escaped, and returns the code.
fn report_error(exit_code: u8, message: Str) -> u8 {
  io.report(exit_code, "descendants: {system.unquoted_line(message)}")
}

fn main() -> u8 {
  options = cli.read<Options>("descendants") catch e { return cli.report(e) }
  scenario = load(options.file) catch e {
    return report_error(2, match e {
      Invalid { line: some(line), message } => "line {line}: {message}"
      Invalid { line: none, message } => message
      io.Error(failure) => "{failure}"
    })
  }

  run = simulation.run(scenario, options.seed)
  genealogy = Genealogy.of(run.history)
  totals = Totals.of(run, genealogy)
  io.with_stdout(add => printout.write(run, genealogy, totals, scenario.pipeline, line => {
    add("{printout.escape_unsafe(line)}\n")
  })) catch e {
    return report_error(3, "the output is incomplete: {e}")
  }

  if totals.left_waiting > 0 { 1 } else if totals.set_aside > 0 { 4 } else { 0 }
}
