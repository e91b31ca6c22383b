// These tests run the real main on a simulated machine.
import server/scenarios { CommandResult, run_command }

fn with_tool(scene: fn()) {
  files = [("pair", "service web 1\nmachine a web\nmachine b web\n"), ("typo", "machine a wbe\n")]
  scenarios.run(main, autostart: false, files: files.map(x => (x.0, x.1.bytes)), scene)
}

test "prints a fleet's services" with scenarios {
  with_tool(() => {
    expect run_command("pair") == CommandResult { stdout: "web needs 1 of 2\n" }
  })
}

test "a fleet that can't be read exits with 2" with scenarios {
  with_tool(() => {
    expect run_command("x")
      == CommandResult { exit_code: 2, stderr: "reboots: \"x\": no such file or folder\n" }
    expect run_command("typo") == CommandResult {
      exit_code: 2,
      stderr: "reboots: typo: line 1: service wbe isn't declared above\n",
    }
  })
}
