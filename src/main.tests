// These tests run the real main against the fake encoders in studio.tests.
import server/scenarios { CommandResult, Peers, read_file, run_command, start_command, wait }
import ./studio { Fault, Incident, Studio, picture, run_arguments, story }

fn with_cards(scene: fn()) {
  (high, low) = (picture("card", "high"), picture("card", "low"))
  scenarios.run(
    main,
    autostart: false,
    files: [("cards/high.ts", high), ("cards/low.ts", low)],
    scene,
  )
}

// The log without its times.
fn switches() -> List<Text> {
  (read_file("out/switches.log") else "").lines().map(line => copy (line.cut(' ').1 else ""))
}

with scenarios, Peers = Studio {}

// Runs the worker until slot 9 is out, and returns what it logged.
fn broadcast(primary: Incident, backup: Incident = Incident {}) -> Text {
  Peers.primary = primary
  Peers.backup = backup
  process = start_command(run_arguments())
  wait(21s)
  expect process.exit_code() is none
  process.stderr()
}

test "while the primary works there's no break, whatever happens to the backup" {
  with_cards(() => {
    _ = broadcast(Incident {}, Incident { fault: each(Fault.all), from: 3, until: 6 })
    expect story() == "primary -1 0 1 2 3 4 5 6 7 8 9"
    expect switches() == ["segment 0: start -> primary: primary is live"]
  })
}

test "when the primary fails, the backup takes over at the same moment and stays on" {
  (fault, reason) = each(
    (Fault.stalls, "stalled"),
    (Fault.low_stalls, "stalled"),
    (Fault.low_files_missing, "has a file that can't be fetched (low: HTTP status 404)"),
    (Fault.files_hang, "has a file that can't be fetched (high: it took too long)"),
  )
  with_cards(() => {
    log = broadcast(Incident { fault, from: 3, until: 6 })
    expect story() == "primary -1 0 1 2 | backup 3 4 5 6 7 8 9"
    expect switches()[1..] == ["segment 4: primary -> backup: primary {reason}"]
    expect log == read_file("out/switches.log")
  })
}

test "a lost list is logged once, and brings a switch" {
  (fault, why) = each((Fault.is_down, "HTTP status 503"), (Fault.lists_hang, "it took too long"))
  with_cards(() => {
    log = broadcast(Incident { fault, from: 4, until: 7 })
    expect story() == "primary -1 0 1 2 | backup 3 4 5 6 7 8 9"
    expect switches()[1..]
      == ["segment 4: primary -> backup: primary has no usable list (high: {why})"]
    expect log.count("primary's list is lost") == 1 and log.count("primary's list is back") == 1
  })
}

test "when both fail, the card fills the hole" {
  fault = each(Fault.stalls, Fault.low_stalls, Fault.low_files_missing)
  with_cards(() => {
    _ = broadcast(Incident { fault, from: 3, until: 6 }, Incident { fault, from: 2 })
    expect story() == "primary -1 0 1 2 | card | card | card | primary 6 7 8 9"
    expect switches()[2..] == ["segment 7: card -> primary: primary has new footage"]
  })
}

test "an encoder that restarts its numbering and repeats itself is joined after what was shown" {
  with_cards(() => {
    _ = broadcast(Incident { fault: :restarts, from: 4, until: 4 }, Incident { fault: :is_down })
    expect story() == "primary -1 0 1 2 | primary 3 4 5 6 7 8 9"
    expect switches()[1..]
      == ["segment 4: primary -> primary: primary restarted or marked a discontinuity"]
  })
}

test "a bad setting is refused before anything is written" {
  (from, to, message) = each(
    ("low:800000", "low", "--quality low isn't like"),
    ("low:800000", "HIGH:1", "two qualities have the same name"),
    ("low:800000", "medium:1", "medium.ts"),
    ("QUALITY", "high", "--primary has to be an http or https URL"),
    ("--out out", "--out out --card-length 3s", "--card-length has to be"),
    ("--out out", "--out out --patience 0s", "--patience has to be"),
    ("--out out", "--out out --segment 0", "--segment"),
  )
  with_cards(() => {
    result = run_command(run_arguments().replace(from, to))
    expect result.exit_code == 2 and result.stderr.contains(message)
    expect read_file("out/state") is none
  })
}
