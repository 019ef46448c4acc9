// The settings that the real main refuses. The tests of what it goes on to do are in scenes/.
import server/scenarios { Peers, read_file, run_command, start_command, write_file }
import ./scenes/commands { is_refused, run_arguments, with_cards }
import ./scenes/studio { Studio }

with scenarios, Peers = Studio {}

test "a card that would be overdue before it had played is refused" {
  with_cards(() => {
    process = start_command("{run_arguments()} --card-length 2.4s --patience 100ms")
    expect process.wait_for_exit(1s) == 2
    expect process.stderr() == "failover: --card-length can't be over a segment plus the patience\n"
  })
}

test "a card that isn't whole MPEG-TS is refused before anything is written" {
  quality = each("high", "low")
  with_cards(() => {
    write_file("cards/{quality}.ts", each("", "x".repeat(188), "G".repeat(187)))
    process = start_command(run_arguments())
    expect process.wait_for_exit(1s) == 2
    expect process.stderr() == "failover: the card {quality}.ts isn't a whole MPEG-TS file\n"
    expect read_file("out/state") is none
  })
}

test "a bad setting is refused before anything is written" {
  (from, to, message) = each(
    ("low:800000", "low", "--quality low isn't like"),
    ("low:800000", "HIGH:1", "two qualities have the same name"),
    ("low:800000", "medium:1", "medium.ts"),
    ("QUALITY", "high", "--primary has to be an http or https URL"),
    ("--out out", "--out out --card-length 3s", "--card-length has to be"),
    ("--out out", "--out out --patience 0s", "--patience has to be"),
    ("--out out", "--out out --segment 0", "--segment"),
  )
  with_cards(() => {
    result = run_command(run_arguments().replace(from, to))
    expect result.exit_code == 2 and result.stderr.contains(message)
    expect read_file("out/state") is none
  })
}

test "a run that's refused doesn't make its folder" {
  (backup, options, words) = each(
    ("QUALITY", "--quality high:3000000 --quality HIGH:800000", "name"),
    ("QUALITY", "--quality high:3000000:1280", "high:3000000:1280"),
    ("live", "--quality high:3000000 --quality low:800000", "--backup"),
    ("QUALITY", "--quality high:3000000 --quality low:800000", "low.ts"),
    ("QUALITY", "--quality high:3000000 --patience 0s", "--patience"),
  )
  command = "run --out final --cards cards --primary http://127.0.0.1:9/a/QUALITY.m3u8"
    + " --backup http://127.0.0.1:9/b/{backup}.m3u8 {options}"
  with_cards(() => {
    if words == "low.ts" { write_file("cards/low.ts", "G".pad_end(187)) }
    expect is_refused(command, 2, words)
    expect is_refused("status --out final", 1, "no such file or folder")
  })
}
