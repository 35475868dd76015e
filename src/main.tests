// These tests run the real main on a simulated machine.
import server/scenarios { CommandResult, run_command, write_file }

const timeout = `{"type":"timeout","attempt":"a","at":"2027-01-05T12:00:30-03:00"}`

const terminals: Str = embed "../sample/terminals.jsonl"
const processor: Str = embed "../sample/processor.jsonl"
const sample_report: Str = embed "../sample/report.txt"
const sample_json: Str = embed "../sample/report.jsonl"

fn with_tool(scene: fn()) {
  files = [("timeout.jsonl", timeout), ("terminals", terminals), ("processor", processor)]
  scenarios.run(main, autostart: false, files: files.map(x => (x.0, x.1.bytes)), scene)
}

test "the sample's report is the same whichever file comes first" with scenarios {
  with_tool(() => {
    expect run_command("terminals processor") == CommandResult { stdout: sample_report }
    expect run_command("processor terminals") == CommandResult { stdout: sample_report }
  })
}

test "--window sets how far apart a retry can be" with scenarios {
  with_tool(() => {
    expect run_command("--window 60s terminals processor").stdout.starts_with("4 checkouts")
    expect run_command("--window 59s terminals processor").stdout.starts_with("6 checkouts")
    expect run_command("--window -1s terminals").exit_code == 2
  })
}

test "files and standard input are read together, and blank lines are skipped" with scenarios {
  with_tool(() => {
    expect run_command("", input: "\n{timeout}\r\n \n").stdout.contains("terminal timed out\n")
    expect run_command("timeout.jsonl -", input: timeout).stdout
      .contains("terminal timed out (reported 2 times)\n")
  })
}

test "every bad line is named, and there's no report" with scenarios {
  with_tool(() => {
    input = [timeout.replace("timeout", "approval"), timeout, "", "oops"].join("\n")
    stderr = """
      paid-twice: -:1: "charge": is needed
      paid-twice: -:4: must be JSON, but has a syntax error at byte 0
      paid-twice: no report, because of 2 bad lines

      """
    for files in ["timeout.jsonl -", "- timeout.jsonl"] {
      expect run_command(files, input: input) == CommandResult { exit_code: 1, stderr }
    }
  })
}

test "a cancel is shown in a story and in the JSON, and has no other fields" with scenarios {
  with_tool(() => {
    cancel = timeout.replace("timeout", "cancel")
    expect run_command("", input: "{cancel}\n{cancel}").stdout
      .contains("  2027-01-05 12:00:30  a  canceled at the terminal (reported 2 times)\n")
    expect run_command("--json", input: cancel).stdout.contains(
      `"events":[{"type":"cancel","at":"2027-01-05T15:00:30.000Z","attempt":"a","repeats":0}]`
    )

    record =
      `"attempt","merchant":"loja","terminal":"T1","method":"credit","amount":3000,"bill":3000`
    input =
      [timeout.replace(`"timeout"`, record), cancel.replace("}", `,"amount":1000}`)].join("\n")
    stderr = """
      paid-twice: -:2: "amount": isn't allowed here
      paid-twice: no report, because of 1 bad line

      """
    expect run_command("", input: input) == CommandResult { exit_code: 1, stderr }
  })
}

test "a field that isn't allowed is named, with no line but its own" with scenarios {
  with_tool(() => {
    input = """
      \{"type": "attempt", "attempt": "A1", "at": "2027-01-05T12:00:00-03:00", "merchant": "loja", "terminal": "T1", "method": "credit", "amount": 3000, "bill": 3000}
      \{"type": "timeout", "attempt": "A1", "at": "2027-01-05T12:00:30-03:00", "nsu": "123456"}
      """
    stderr = """
      paid-twice: -:2: "nsu": isn't allowed here
      paid-twice: no report, because of 1 bad line

      """
    expect run_command("", input: input) == CommandResult { exit_code: 1, stderr }
  })
}

test "on any type of event, a field that's unknown, misspelled or repeated is named"
    with scenarios {
  fields = each(
    `"attempt","merchant":"m","terminal":"t","method":"pix","amount":5,"bill":5`,
    `"timeout"`,
    `"cancel"`,
    `"receipt","says":"approved","amount":5`,
    `"approval","charge":"c","amount":5`,
    `"decline"`,
    `"reversal"`,
    `"refund","charge":"c","refund":"r","amount":5`,
    `"same_customer","other":"b","staff":"ana"`,
    `"new_customer","staff":"ana"`,
  )

  // A name is shown as the input spells it.
  names = ["nsu", "atempt", "amout", "ordr", "type", "at", "", "nº 7", `a\"b`, `\u001b[2J`]
  with_tool(() => {
    input = names
      .map(name => timeout.replace(`"timeout"`, "{fields},\"{name}\":\"2027-01-05T12:00:30Z\""))
      .join("\n")
    refused = run_command("", input: input)
    expect refused.exit_code == 1 and refused.stdout.is_empty()
    messages = refused.stderr.lines()
    for at, name in names {
      expect messages[at].starts_with("paid-twice: -:{at + 1}: \"{name}\": ")
      expect not messages[at].contains("line")
    }
  })
}

test "amounts that can't be added up give no report" with scenarios {
  with_tool(() => {
    huge = timeout.replace(`"timeout"`, `"approval","charge":"c","amount":9223372036854775807`)
    expect run_command("", input: "{huge}\n{huge}").stdout.contains("R$ 92.233.720.368.547.758,07,")
    stderr = """
      paid-twice: -:2: the amounts so far add up to more than can be counted
      paid-twice: no report, because of 1 bad line

      """
    expect run_command("", input: "{huge}\n{huge.replace(`"c"`, `"d"`)}")
      == CommandResult { exit_code: 1, stderr }
  })
}

test "files that are read twice change nothing but the counts of repeats" with scenarios {
  with_tool(() => {
    expect without_counts(run_command("processor terminals terminals processor").stdout)
      == without_counts(sample_report)
  })
}

fn without_counts(text: Str) -> List<Text> {
  text.lines().map(line => "{line.cut_text(" (reported ").0}")
}

test "a story counts every copy of a notice, across files and times" with scenarios {
  at_terminals = """
    \{"type":"attempt","attempt":"A1","at":"2027-01-05T12:00:00-03:00","merchant":"loja","terminal":"T1","order":"80","method":"credit","amount":8990,"bill":8990}
    \{"type":"timeout","attempt":"A1","at":"2027-01-05T12:00:30-03:00"}
    \{"type":"receipt","attempt":"A1","at":"2027-01-05T12:00:31-03:00","says":"declined","amount":8990}
    \{"type":"attempt","attempt":"A2","at":"2027-01-05T12:01:00-03:00","merchant":"loja","terminal":"T1","order":"80","method":"pix","amount":8990,"bill":8990}
    \{"type":"receipt","attempt":"A2","at":"2027-01-05T12:01:04-03:00","says":"approved","amount":8990}
    """
  notices = """
    \{"type":"approval","attempt":"A1","at":"2027-01-05T12:30:00-03:00","charge":"NA1","amount":8990}
    \{"type":"approval","attempt":"A2","at":"2027-01-05T12:01:03-03:00","charge":"NA2","amount":8990}
    \{"type":"approval","attempt":"A1","at":"2027-01-06T12:00:00-03:00","charge":"NA1","amount":8990}
    """
  stdout = """
    1 checkout
      1 charged twice
    Known to be charged R$ 179,80, with R$ 89,90 of it to refund.

    REFUNDS TO REVIEW
      A1 (loja, order 80): refund R$ 89,90 on charge NA1, from attempt A1.

    POSSIBLE RETRIES
      None.

    RECEIPTS THAT WERE WRONG
      A1 (loja, order 80): the receipt for attempt A1 says declined R$ 89,90, but the customer is charged R$ 89,90.

    WAITING FOR EVIDENCE
      None.

    STORIES, IN BRASÍLIA TIME

    Checkout A1 (loja, order 80): charged twice
      Bill R$ 89,90. Known to be charged R$ 179,80.
      2027-01-05 12:00:00  A1  credit attempt for R$ 89,90 at terminal T1
      2027-01-05 12:00:30  A1  terminal timed out
      2027-01-05 12:00:31  A1  receipt printed: declined, R$ 89,90
      2027-01-05 12:01:00  A2  pix attempt for R$ 89,90 at terminal T1
      2027-01-05 12:01:03  A2  processor approved R$ 89,90 as charge NA2 (reported 2 times)
      2027-01-05 12:01:04  A2  receipt printed: approved, R$ 89,90
      2027-01-05 12:30:00  A1  processor approved R$ 89,90 as charge NA1 (reported 4 times)

    """
  with_tool(() => {
    write_file("terminals.jsonl", at_terminals)
    write_file("processor.jsonl", notices)
    expect run_command("processor.jsonl terminals.jsonl processor.jsonl")
      == CommandResult { stdout }
  })
}

test "a file that can't be read exits with 2" with scenarios {
  with_tool(() => {
    expect run_command("timeout.jsonl x")
      == CommandResult { exit_code: 2, stderr: "paid-twice: \"x\": no such file or folder\n" }
    expect run_command("missing.jsonl") == CommandResult {
      exit_code: 2,
      stderr: "paid-twice: \"missing.jsonl\": no such file or folder\n",
    }
  })
}

test "--find shows the whole of each checkout that names the id" with scenarios {
  with_tool(() => {
    for id in ["1042", "A2", "N501"] {
      found = run_command("--find {id} terminals processor").stdout
      expect found.starts_with("1 checkout\n  1 charged twice\nKnown to be charged R$ 179,80")
    }

    expect run_command("--find padaria terminals processor").stdout.starts_with("2 checkouts")
    expect run_command("--find T7 terminals processor").stdout.starts_with("1 checkout\n")
    expect run_command("--find 104 terminals processor").stdout.starts_with("0 checkouts")

    refund = timeout.replace(`"timeout"`, `"refund","charge":"N9","refund":"R9","amount":1`)
    for id in ["N9", "R9"] {
      expect run_command("--find {id} terminals -", input: refund).stdout
        .starts_with("1 checkout\n")
    }
  })
}

test "--find matches a ruling's other attempt and its staff, and a story shows it" with scenarios {
  with_tool(() => {
    input = """
      \{"type":"same_customer","attempt":"A2","at":"2027-01-05T14:00:00-03:00","other":"X9","staff":"ana"}
      \{"type":"new_customer","attempt":"D1","at":"2027-01-05T19:00:00-03:00","staff":"bia"}
      """
    same = "  2027-01-05 14:00:00  A2  ana ruled: the same customer as attempt X9\n"
    new = "  2027-01-05 19:00:00  D1  bia ruled: a new customer\n"
    for (id, told) in [("X9", same), ("ana", same), ("bia", new)] {
      found = run_command("--find {id} terminals processor -", input: input).stdout
      expect found.starts_with("1 checkout\n") and found.contains(told)
    }
  })
}

test "--find shows a possible retry from either end, and from no other checkout" with scenarios {
  with_tool(() => {
    record = `"attempt","merchant":"m","terminal":"t","method":"pix","amount":5,"bill":5`
    first = timeout.replace(`"timeout"`, record)
    retry = first.replace(`"a"`, `"b"`).replace("12:00", "12:20")
    input = [first, timeout, retry].join("\n")
    line = "  a (m): may have been retried as checkout b, at terminal t, on a bill of R$ 0,05.\n"
    for (id, listed) in [("a", line), ("b", line), ("1042", "  None.\n")] {
      found = run_command("--find {id} terminals -", input: input).stdout
      expect found.starts_with("1 checkout\n") and found.contains("\nPOSSIBLE RETRIES\n{listed}\n")
    }

    expect run_command("--json --find b", input: input).stdout
      .contains(`"possible_retries":[],"possible_retry_of":["a"],`)
  })
}

test "--json prints a line for each checkout, with null for what isn't known" with scenarios {
  with_tool(() => {
    expect run_command("--json terminals processor") == CommandResult { stdout: sample_json }
    expect run_command("--json", input: "") == CommandResult {}
    expect run_command("--json timeout.jsonl").stdout.starts_with(
      `{"checkout":"a","merchant":null,"order":null,"verdict":"unresolved","bill":null,`
    )
  })
}
