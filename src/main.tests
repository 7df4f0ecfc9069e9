// These tests run the real main on a simulated machine.
import tasks
import server/scenarios { CommandResult, run_command, start_command, write_file }
import ../relief { Report }

const example_setup: [u8] = embed "../example/setup.json"
const example_log: [u8] = embed "../example/log.jsonl"

// Hilltop asks for 10 tents, and they leave as shipment e2.
const ten_tents_sent = [
  `{"id":"e1","at":"2027-01-01T01:00:00Z","type":"request","site":"Hilltop","goods":{"tent":10}}`,
  `{"id":"e2","at":"2027-01-01T02:00:00Z","type":"dispatch","site":"Hilltop","goods":{"tent":10}}`,
].join("\n")

fn with_example(scene: fn()) {
  scenarios.run(main, autostart: false, () => {
    write_file("setup", example_setup)
    write_file("log", example_log)
    scene()
  })
}

fn failure(exit_code: Int, message: Str) -> CommandResult {
  CommandResult { exit_code, stderr: "relief: {message}\n" }
}

test "the report can be read as JSON" with scenarios {
  with_example(() => {
    output = run_command("setup log --json --at 2027-01-07T12:00:00Z").stdout
    report = json.decode_strict<Report>(output)
    expect report.balances.map(row => "{row.item} {row.open}")
      == ["tent 6", "blanket 30", "bucket 0", "soap 50"]
    expect json.encode(report.balances[0])
      == `{"site":"Riverside","item":"tent","requested":30,`
        + `"received":19,"traveling":0,"at_risk":0,"declined":5,"withdrawn":0,"open":6,`
        + `"to_send":6,"lost":6,`
        + `"spare_traveling":0,"surplus_received":0,"waiting_since":"2027-01-01T08:00:00.000Z",`
        + `"open_since":"2027-01-01T08:00:00.000Z","hours_waited":148,`
        + `"alert":["shelter lead","field coordinator","country director"]}`
  })
}

test "the log can come from standard input, and the time from the clock" with scenarios {
  with_example(() => {
    line = Entry.new("a", Clock.now() - 30h, :count(relief.SiteGoods {
      site: "Hilltop",
      goods: Map.of_pairs([("tent", 1)]),
    }))

    expect run_command("setup -", input: json.encode(line)).stdout
      .contains("- shelter lead: Hilltop has waited 1d 6h for tent\n")
  })
}

test "a mistake is named, and no report is printed" with scenarios {
  with_example(() => {
    expect run_command("setup x") == failure(2, `"x": no such file or folder`)
    expect run_command("x log") == failure(2, `"x": no such file or folder`)
    expect run_command("setup log --at noon").exit_code == 2
    expect run_command("setup -", input: `{"id":"a","at":"1970-01-01T00:00:00Z","type":"loss"}`)
      == failure(1, `log: line 1: "shipment": is needed`)
    expect run_command(
      "setup -",
      input: `{"id":"a","at":"1970-01-01T00:00:00Z","type":"loss","shipment":"d"}`,
    ) == failure(1, "log: entry 'a': no shipment 'd' had been dispatched by then")

    write_file("log", [u8(0xff)])
    expect run_command("setup log") == failure(1, "log: it isn't UTF-8")
    write_file("setup", `{"sites":[],"items":[],"kits":{"box":{"pen":1}}}`)
    expect run_command("setup -", input: "")
      == failure(1, "setup: 'pen' isn't one of the setup's items")
    write_file("setup", `{"sites":[]}`)
    expect run_command("setup -", input: "") == failure(1, `setup: "items": is needed`)
  })
}

test "a misspelled field of the setup is refused, since it could switch off every alert"
    with scenarios {
  with_example(() => {
    write_file("setup", `{"sites":[],"items":[],"escalation":[]}`)
    expect run_command("setup -", input: "")
      == failure(1, "setup: line 1: escalation isn't allowed here. Did you mean escalations?")
  })
}

// Changes one byte of a valid log, or truncates it there.
test "a damaged log neither hangs nor crashes the program" (position: u16, new_byte: u8?) {
  var input = copy example_log
  index = Int(position) % input.size
  if new_byte is some(byte) { input[index] = byte } else { input.truncate(index) }
  rules = json.decode<Setup>(example_setup)
  _ = tasks.isolated(limits: tasks.Limits { cpu: :total(1s), memory: 1 << 28 }, () => {
    log = relief.parse_log(input.utf8_lossy()) catch _ { return 0 }
    report = relief.reconcile(rules, log, Moment.from_seconds(1 << 32)) catch _ { return 0 }
    render(report).size
  })
}

test "a reader that goes away ends the tool with 141" with scenarios {
  with_example(() => {
    process = start_command("setup log")
    process.close_output()
    expect process.wait_for_exit(1m) == 141
  })
}

test "a loss of 0 after a full receipt leaves the report as it was" with scenarios {
  delivered = [
    ten_tents_sent,
    `{"id":"e3","at":"2027-01-01T03:00:00Z","type":"receipt","shipment":"e2","goods":{"tent":10}}`,
  ].join("\n")
  loss = delivered + "\n" + `{"id":"e4","at":"2027-01-01T04:00:00Z","type":"loss","shipment":"e2"`
  command = "setup - --at 2027-01-02T00:00:00Z"

  with_example(() => {
    without = run_command(command, input: delivered)
    expect without.exit_code == 0
    expect run_command(command, input: loss + `,"goods":{"tent":0}}`) == without
    expect run_command(command, input: loss + `,"goods":{"tnet":0}}`)
      == failure(1, "log: entry 'e4': 'tnet' isn't one of the setup's items")

    for ending in [`,"goods":{"tent":1}}`, `,"goods":{"tent":0,"soap":1}}`, `}`] {
      expect run_command(command, input: loss + ending)
        == failure(1, "log: entry 'e4': all of shipment 'e2' had already arrived or been lost")
    }
  })
}

test "the example has an overdue shipment" with scenarios {
  with_example(() => {
    expect run_command("setup log --at 2027-01-07T12:00:00Z").stdout
      .contains("- transport officer: D2 to Hilltop is 16h overdue\n")
  })
}

test "a short delivery is chased, unless a delay gives it until now" with scenarios {
  short = [
    ten_tents_sent,
    `{"id":"e3","at":"2027-01-01T03:00:00Z","type":"receipt","shipment":"e2","goods":{"tent":6}}`,
  ].join("\n")
  delay = short + "\n" + `{"id":"e4","at":"2027-01-01T04:00:00Z","type":"delay","shipment":"e2"`
  command = "setup - --at 2027-01-01T20:00:00Z"

  with_example(() => {
    expect run_command(command, input: short).stdout.contains(
      "4        4        0          0     19h\n\n"
        + "Alerts\n- transport officer: e2 to Hilltop is 8h overdue\n\n"
    )
    expect run_command(command, input: delay + `,"due":"2027-01-01T20:00:00Z"}`).stdout
      .contains("4        0        0          0     19h\n\nOn the way\n")
    expect run_command(command, input: delay + `,"due":"2027-01-01T19:30:00Z"}`).stdout.contains(
      "4        4        0          0     19h\n\n"
        + "Alerts\n- transport officer: e2 to Hilltop is 0h overdue\n\n"
    )
    expect run_command(command, input: delay + `,"due":"2027-01-01T03:00:00Z"}`)
      == failure(1, "log: entry 'e4': its 'due' is before its 'at'")
  })
}

test "a diversion is reported, and one that can't be true is refused" with scenarios {
  start = [
    ten_tents_sent,
    `{"id":"e3","at":"2027-01-01T03:00:00Z","type":"request","site":"Riverside",`
      + `"goods":{"tent":10}}`,
    `{"id":"e4","at":"2027-01-01T04:00:00Z","type":"diversion",`,
  ].join("\n")
  to_riverside = `"shipment":"e2","site":"Riverside"`
  diverted = start + to_riverside + "}\n"
  command = "setup - --at 2027-01-01T20:00:00Z"

  with_example(() => {
    expect run_command(command, input: diverted).stdout
      .contains("goods\ne4  Riverside  -          -  10 tent\n\n")
    expect run_command(command, input: start + `"shipment":"e2","site":"Hilltop"}`)
      == failure(1, "log: entry 'e4': shipment 'e2' was already for 'Hilltop'")
    expect run_command(command, input: start + `"shipment":"e2","site":"Lakeside"}`)
      == failure(1, "log: entry 'e4': 'Lakeside' isn't one of the setup's sites")
    expect run_command(command, input: start + `"shipment":"e9","site":"Riverside"}`)
      == failure(1, "log: entry 'e4': no shipment 'e9' had been dispatched by then")
    expect run_command(command, input: start + to_riverside + `,"due":"2027-01-01T03:00:00Z"}`)
      == failure(1, "log: entry 'e4': its 'due' is before its 'at'")
    expect run_command(command, input: start + to_riverside + `,"goods":{"tent":5}}`)
      == failure(1, "log: line 4: the name at column 94 isn't allowed here")

    next = diverted + `{"id":"e5","at":"2027-01-01T05:00:00Z","shipment":"e2",`
    for ending in [
      `"type":"receipt","goods":{"tent":7}}`,
      `"type":"diversion","site":"Riverside"}`,
    ] {
      expect run_command(command, input: next + ending) == failure(
        1,
        "log: entry 'e5': shipment 'e2' had been diverted, and had nothing left on the way",
      )
    }
  })
}
