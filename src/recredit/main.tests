// These tests run the real main on a simulated machine.
import server/scenarios { CommandResult, run_command, start_command }

const example_bytes: [u8] = embed "../../examples/database-outage.json"
const example_summary: [u8] = embed "../../examples/database-outage.txt"

fn example_text() -> Text { example_bytes.utf8_lossy() }

fn with_tool(scene: fn()) {
  scenarios.run(main, autostart: false, files: [("case.json", example_text())], scene)
}

test "the example's summary" with scenarios {
  with_tool(() => {
    expect run_command("case.json") == CommandResult { stdout: example_summary.utf8_lossy() }
  })
}

test "the example's statement, in JSON" with scenarios {
  with_tool(() => {
    run = run_command("case.json --json")
    expect run.exit_code == 0
      and run == run_command(each("--json", "--json -"), input: example_text())
    document = json.parse(run.stdout)
    statement = document.root().item(0)
    expect statement.at("additional_cents").int() == 400_000
    expect run.stdout.contains("\"clawback_cents\": 0,\n    \"balance_cents\": 400000,\n")
    expect statement.at("months").item(1).at("penalty_change_cents").int() == 25_000
    expect statement.at("termination_rights").item(0).at("status").text() == "arisen"
    expect run.stdout.words()
      .list()
      .join("")
      .ends_with(`"changed_tickets":["T-201","T-202","T-203"]}]`)
  })
}

test "each contract gets a summary, in the order given" with scenarios {
  with_tool(() => {
    quiet = `"contracts": [{"id": "quiet", "severities": {}, "monthly_cap_cents": 0},`
    run = run_command("", input: example_text().replace(`"contracts": [`, quiet))
    expect run.stdout.starts_with("Contract quiet\n")
    expect run.stdout.ends_with("\n\n{example_summary.utf8_lossy()}")
  })
}

fn printed_refusal(replaced: Str, replacement: Str) -> Text {
  run = run_command("", input: example_text().replace(replaced, replacement))
  expect run.exit_code == 1 and run.stdout == ""
  run.stderr.trim_prefix("recredit: ").trim_end()
}

test "a mistake in the case is named, and nothing is printed" with scenarios {
  with_tool(() => {
    expect printed_refusal(`"is_outage"`, `"is_outtage"`).ends_with("Did you mean is_outage?")
    expect printed_refusal("300000", "-1") == `"contracts[0].monthly_cap_cents": must be at least 0`
    expect printed_refusal(`, "T-202", "T-203"]`, "]")
      == `"findings[0]": needs at least two tickets`
    expect printed_refusal(`"T-203"]`, `"T-999"]`)
      == "a finding names ticket T-999, which isn't listed"
    expect printed_refusal("waiting_on_customer", "responded")
      == "ticket T-202: resumed at 2026-02-14T04:00:00.000Z can't happen while it's active"
    expect printed_refusal("New_York", "Gotham")
      == "contract acme: there's no time zone named America/Gotham"
  })
}

test "a time zone that isn't a place is refused" with scenarios {
  with_tool(() => {
    name = each("EST", "MST", "GMT", "CET", "Japan")
    expect printed_refusal("America/New_York", name)
      == "contract acme: the time zone {name} isn't accepted: give a place such as America/New_York"
  })
}

test "an unknown time zone with no slash is refused with the advice to give a place"
    with scenarios {
  with_tool(() => {
    name = each("PST", "utc")
    expect printed_refusal("America/New_York", name)
      == "contract acme: there's no time zone named {name}: give a place such as America/New_York"
  })
}

test "a place's old name is accepted" with scenarios {
  with_tool(() => {
    expect run_command("", input: example_text().replace("America/New_York", "US/Eastern"))
      == CommandResult { stdout: example_summary.utf8_lossy() }
  })
}

test "UTC, a fixed offset and no time zone are accepted" with scenarios {
  with_tool(() => {
    field = each(`"time_zone": "UTC",`, `"time_zone": "Etc/GMT+5",`, "")
    run = run_command("", input: example_text().replace(`"time_zone": "America/New_York",`, field))
    expect run.exit_code == 0
      and run.stdout.lines()[3..6] == [
        "Balance: credit the customer 3,000.00",
        "Check the case: 2026-03 is overpaid by 50.00 with or without this review",
        "No right to terminate",
      ]
  })
}

test "a merge that names a ticket twice is refused, even in an earlier review" with scenarios {
  with_tool(() => {
    typo = `{"type": "merge", "tickets": ["T-201", "T-202", "T-202"], "severity": "severe"}`
    message = "a merge names ticket T-202 twice"
    expect printed_refusal(`"T-203"]`, `"T-202"]`) == message
    expect printed_refusal(`"findings"`, `"earlier_findings": [` + typo + `], "findings"`)
      == message
  })
}

test "merging tickets that are already one incident is allowed" with scenarios {
  with_tool(() => {
    again = `"severe"}, {"type": "merge", "tickets": ["T-201", "T-202"], "severity": "severe"}`
    expect example_text().count(`"severe"}`) == 1
    expect run_command("", input: example_text().replace(`"severe"}`, again))
      == CommandResult { stdout: example_summary.utf8_lossy() }
  })
}

const corrections: List<List<Text>> = [
  [
    `"type": "vendor_time"`,
    `"ticket": "T-100"`,
    `"from": "2026-01-20T16:30:00Z"`,
    `"until": "2026-01-20T16:37:00Z"`,
  ],
  [
    `"type": "customer_time"`,
    `"ticket": "T-100"`,
    `"from": "2026-01-20T15:00:00Z"`,
    `"until": "2026-01-20T15:02:00Z"`,
  ],
  [`"type": "disregard_response"`, `"ticket": "T-100"`, `"at": "2026-01-20T15:10:00Z"`],
]

// Takes the place of the key "findings".
fn earlier_review(findings: [List<Text>]) -> Text {
  objects = findings.map(fields => `{` + fields.join(", ") + `}`)
  `"earlier_findings": [` + objects.join(", ") + `], "findings"`
}

test "corrections are read from JSON, and their minutes are written to it" with scenarios {
  with_tool(() => {
    run = run_command(
      "--json",
      input: example_text().replace(`"findings"`, earlier_review(corrections)),
    )
    document = json.parse(run.stdout)
    incidents = document.root().item(0).at(each("incidents_before", "incidents_after"))
    expect incidents.item(0).at("response").at("minutes").int() == 95
    expect incidents.item(0).at("added_minutes").int() == 7
    expect incidents.item(0).at("removed_minutes").int() == 2
    expect incidents.item(1).at("added_minutes").int() == 0
    expect incidents.item(1).at("removed_minutes").int() == 0
  })
}

test "a correction needs every field" with scenarios {
  with_tool(() => {
    var fields = copy corrections[each(0..3)]
    (name, _) = fields.remove(each(1..fields.size)).cut(':')
    expect printed_refusal(`"findings"`, earlier_review([fields]))
      == `"earlier_findings[0].` + name[1..] + ": is needed"
  })
}

test "a missing file, and help" with scenarios {
  with_tool(() => {
    expect run_command("x")
      == CommandResult { exit_code: 2, stderr: "recredit: \"x\": no such file or folder\n" }
    expect run_command("--help").stdout.contains("usage")
  })
}

test "a damaged case is answered or refused, with no panic" (position: u16, new_byte: u8?) {
  var input = copy example_bytes
  index = Int(position) % input.size
  if new_byte is some(byte) { input[index] = byte } else { input.truncate(index) }
  _ = recalculate(json.decode_strict<Case>(input)) catch _ { return }
}

test "a reader that goes away ends the tool with 141" with scenarios {
  with_tool(() => {
    process = start_command("case.json")
    process.close_output()
    expect process.wait_for_exit(1m) == 141
  })
}
