// Writes lines to standard error, from a task of its own, so that nothing else waits for a reader.
import exec
import net
import system
import tasks
import unix

const max_waiting = 1000

const changed = tasks.Notify.new()

pub shared port Messages = Backlog { add, next, close, is_idle }

pub type Backlog { lines: Deque<Text> = Deque(), dropped: Int = 0, is_closed: Bool = false }
  claim @lines.size <= max_waiting

pub fn Backlog.new() -> Backlog { Backlog {} }

// The oldest line is the one to be dropped, so that the reason for an exit never is.
pub fn Backlog.add(edit self, line: LogLine) {
  if @lines.size == max_waiting {
    _ = @lines.pop_front()
    @dropped += 1
  }

  @lines.push_back("{line}")
  changed.wake_all()
}

// Takes the next line, and the number that were dropped just before it.
pub fn Backlog.next(edit self) -> (Text, Int)? {
  line = try @lines.pop_front()
  (line, replace(edit @dropped, 0))
}

pub fn Backlog.close(edit self) {
  @is_closed = true
  changed.wake_all()
}

pub fn Backlog.is_idle(self) -> Bool { @lines.is_empty() and not @is_closed }

// Runs `work`, and returns once the lines that it added have been written or dropped.
pub fn write_during(work: fn() -> u8) -> u8 {
  stream = open()
  (code, _) = tasks.all(
    () => {
      result = work()
      Messages.close()
      result
    },
    () => keep_writing(text => write_to(stream, text)),
  )

  code
}

fn keep_writing(write: fn(Str) -> Bool) {
  var unreported = 0
  while changed.wait_until(forever, () => not Messages.is_idle()) {
    (line, dropped) = Messages.next() else return
    unreported += dropped
    notice = if unreported == 0 {
      ""
    } else {
      "{Clock.now()} dropped {unreported.with_noun("line", "lines")} that couldn't be written\n"
    }

    unreported = if write("{notice}{line}\n") { 0 } else { unreported + 1 }
  }
}

// There's no stream in a simulated scene, or if the program started with no descriptor to spare.
fn write_to(stream: net.ConnId?, text: Str) -> Bool {
  if stream is some(conn) { Net.write(conn, text) is :sent } else { Stderr.write(text) is :done }
}

// The runtime has its own way to standard error, which blocks every task. Closing any copy of the
// stream shuts that, for warnings and panics alike, and leaves the copy in `write_during` open.
pub fn silence_runtime() {
  if open() is some(stream) { Net.close(stream) }
}

fn open() -> net.ConnId? {
  if Exec.standard_stream(:error) is :ok(stream) { stream } else { none }
}

// Adds a line that starts with the time.
pub fn log(message: Str) {
  Messages.add("{Clock.now()} {system.unquoted_line(message)}")
}
