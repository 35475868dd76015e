// These tests run the real main on a simulated machine.
import server/scenarios { CommandResult, run_command }

const timeout = `{"type":"timeout","attempt":"a","at":"2027-01-05T12:00:30-03:00"}`

fn with_tool(scene: fn()) {
  scenarios.run(main, autostart: false, files: [("timeout.jsonl", timeout)], scene)
}

test "files and standard input are read together, and blank lines are skipped" with scenarios {
  with_tool(() => {
    expect run_command("", input: "\n{timeout}\r\n \n").stdout.contains("terminal timed out\n")
    expect run_command("timeout.jsonl -", input: timeout).stdout
      .contains("terminal timed out (reported 2 times)\n")
  })
}

test "every bad line is named, and there's no report" with scenarios {
  with_tool(() => {
    input = [timeout.replace("timeout", "approval"), timeout, "", "oops"].join("\n")
    stderr = """
      paid-twice: -:1: "charge": is needed
      paid-twice: -:4: must be JSON, but has a syntax error at byte 0
      paid-twice: no report, because of 2 bad lines

      """
    expect run_command("timeout.jsonl -", input: input) == CommandResult { exit_code: 1, stderr }
  })
}

test "a file that can't be read exits with 2" with scenarios {
  with_tool(() => {
    expect run_command("timeout.jsonl x")
      == CommandResult { exit_code: 2, stderr: "paid-twice: \"x\": no such file or folder\n" }
  })
}
