// A standard error that takes a second for each write, and refuses those whose turn is listed.
shared port Screen = Written { put, text }

type Written { refused: List<Int> = [], turn: Int = 0, all: Text = "" }

fn Written.put(edit self, text: Str) -> Bool {
  @turn += 1
  if @refused.has(@turn - 1) { return false }
  @all.add(text)
  true
}

fn Written.text(self) -> Text { @all }

// Adds lines numbered from 0, in bursts that are 1.5 s apart, and returns what a reader gets.
fn read_after(bursts: [Int], refused: [Int] = []) -> List<Text> {
  with Messages = Backlog.new(), Screen = Written { refused } {
    _ = tasks.all(
      () => {
        var number = 0
        for size in bursts {
          for _ in 0..size {
            Messages.add("{number}")
            number += 1
          }

          _ = tasks.sleep(1500ms)
        }

        Messages.close()
      },
      () => keep_writing(text => tasks.sleep(1s) is :woke and Screen.put(text)),
    )

    Screen.text().lines().map(line => copy (line.cut(' ').1 else line))
  }
}

test "lines wait for a slow reader, and are all written before the end" {
  expect read_after([1000]) == List.filled_by(1000, number => "{number}")
}

test "past the limit the oldest are dropped, and a line says how many" {
  lines = read_after([1003])
  expect lines[..2] == ["dropped 3 lines that couldn't be written", "3"]
  expect lines.size == 1001 and lines[1000] == "1002"
}

test "a write that fails counts as dropped" {
  expect read_after([4], refused: [1, 2]) == ["0", "dropped 2 lines that couldn't be written", "3"]
}

type Small = Int where 0 <= it <= 12
type Few = List<Small> where it.size <= 4

test "each line is written in its turn, or counted where it would have been" (
  hundreds: Few,
  refused: Few,
) {
  bursts = hundreds.map(count => 100 * count) + [20]
  var next = 0
  for line in read_after(bursts, refused.map(turn => Int(turn))) {
    if line.strip_prefix("dropped ") is some(rest) {
      next += rest.cut(' ').0.replace(",", "").to_int() else panic("it has a number")
    } else {
      expect line == "{next}"
      next += 1
    }
  }

  expect next == bursts.sum()
}
