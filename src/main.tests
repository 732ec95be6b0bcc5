// What main does when it can't read or write. Its other tests are in end_to_end/, by subject.
import system { FakeEnv, FakeLog, FakeStdout }
import system { FakeEnv, FakeLog, FakeStdout }
import server/scenarios
import server/scenarios { CommandResult, run_command }

// Only this file can see main. The other helpers for running it are in end_to_end/helpers.tests.
pub fn with_tool(scene: fn()) { scenarios.run(main, autostart: false, scene) }

test "a file that can't be read is named, and exits with 1" with scenarios {
  quota = each("", "-q 6")
  with_tool(() => {
    expect run_command("--season lost.csv {quota}") == CommandResult {
      exit_code: 1,
      stderr: "permit-odds: \"lost.csv\": no such file or folder\n",
    }
  })
}

test "a report that can't be written is explained, and exits with 1"
    with Env = FakeEnv { arguments: ["-q", "4", "2=2"] },
      Stdout, Console = FakeStdout { lost: true },
      Log = FakeLog.new() {
  expect main() == 1
  expect Log.lines
    == [`permit-odds: the output is incomplete: "standard output": the system reported an error`]
}
