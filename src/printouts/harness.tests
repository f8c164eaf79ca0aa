// Checks all that the command prints for one small scenario. This folder has a file of such tests
// for each subject, and a comment on each test says which lines to look at.
import server/scenarios { CommandResult, run_command }
import ../main { with_tool }

// Every packet takes `delay` ticks and none is lost, so no seed would change the run.
pub data Case {
  workers: Int = 1,
  trackers: Int = 1,
  delay: Int = 1,
  scenario: Text,  // All but those three settings.
  exit_code: Int = 0,
  printout: Text,  // All but the last line feed.
}

pub fn expect_printout(case: Case) {
  settings = "workers {case.workers}\ntrackers {case.trackers}\ndelay {case.delay}..{case.delay}\n"
  with_tool(() => {
    expect run_command("", input: settings + case.scenario)
      == CommandResult { exit_code: case.exit_code, stdout: "{case.printout}\n" }
  })
}
