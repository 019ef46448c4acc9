// Runs the real program on a simulated machine, as an operator would.
import server/scenarios { peer_address, run_command, wait }
import /src/main
import ./studio { picture }

pub fn with_cards(scene: fn()) {
  (high, low) = (picture("card", "high"), picture("card", "low"))
  scenarios.run(
    main.main,
    autostart: false,
    files: [("cards/high.ts", high), ("cards/low.ts", low)],
    scene,
  )
}

pub fn run_arguments() -> Text {
  "run --out out --cards cards --quality high:3000000:1280x720 --quality low:800000"
    + " --primary {peer_address("primary")}/QUALITY/list.m3u8"
    + " --backup {peer_address("backup")}/QUALITY/list.m3u8"
}

// Waits until this long after the scene's start.
pub fn wait_until(time: Duration) { wait(time - 1ms * scenarios.now()) }

pub fn status() -> List<Text> {
  result = run_command("status --out out")
  expect result.exit_code == 0 and result.stderr == ""
  result.stdout.lines().map(line => copy line)
}

// Gives an order, and returns the line about the worker.
pub fn order(source: Str) -> Text {
  result = run_command("order --out out {source}")
  expect result.exit_code == 0 and result.stderr == ""
  [first, second] = result.stdout.lines() else panic("an order prints two lines")
  expect first == "order: {source}"
  second
}

// The last two lines of the status.
pub fn encoders() -> List<Text> { copy status().last_items(2) }

pub fn is_refused(command: Str, exit_code: Int, words: Str) -> Bool {
  result = run_command(command)
  result.exit_code == exit_code and result.stdout == "" and result.stderr.contains(words)
}
