// These tests run the real main on a simulated machine, whose clock starts on 2027-03-01 just after
// 09:00 UTC.
import server/scenarios { CommandResult, run_command, write_file }
import ./samples

with scenarios

fn with_lab(scene: fn()) {
  scenarios.run(main, autostart: false, files: [("lab.json", samples.config)], scene)
}

test "check accepts a good config, and says what's wrong with a bad one" {
  with_lab(() => {
    expect run_command("check --config lab.json") == CommandResult { stdout: "ok: 1 pair\n" }

    write_file("lab.json", samples.config.replace("UTC", "Mars/Olympus"))
    expect run_command("check --config lab.json") == CommandResult {
      exit_code: 2,
      stderr: "playbacks: lab.json: there's no time zone called Mars/Olympus\n",
    }

    expect run_command("check --config other.json")
      == CommandResult { exit_code: 2, stderr: "playbacks: other.json: no such file or folder\n" }
  })
}
