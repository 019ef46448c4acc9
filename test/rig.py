"""Stand-in encoders and a viewer, for the scripts that run the built program.

Slot N is the Nth stretch of `seconds` since 1970, so all encoders agree on the boundaries.
"""
import contextlib
import datetime
import http.server
import multiprocessing
import os
import pathlib
import subprocess
import tempfile
import threading
import time


def picture(subject, packets=1):
    return f"G{subject}".ljust(188).encode() * packets


class Encoder:
    """Lists the slots from `first` up to now, or up to `stop_at`, numbered from 0."""

    def __init__(self, name, seconds, history=3, packets=1, port=0):
        self.name, self.seconds, self.packets = name, seconds, packets
        self.first, self.stop_at, self.is_down = self.now() - history, None, False
        self.cached = (None, b"")
        encoder = self

        class Handler(http.server.BaseHTTPRequestHandler):
            protocol_version = "HTTP/1.1"
            disable_nagle_algorithm = True

            def do_GET(self):
                _, quality, file = self.path.split("/")
                body = b"" if encoder.is_down else encoder.body(quality, file)
                self.send_response(200 if body else 503)
                self.send_header("content-length", str(len(body)))
                self.end_headers()
                self.wfile.write(body)

            def handle(self):
                with contextlib.suppress(ConnectionError):
                    super().handle()

            def log_message(self, *_):
                pass

        server = http.server.ThreadingHTTPServer(("127.0.0.1", port), Handler)
        threading.Thread(target=server.serve_forever, daemon=True).start()
        self.url = f"http://127.0.0.1:{server.server_port}/QUALITY/list.m3u8"

    def now(self):
        return int(time.time() // self.seconds)

    def body(self, quality, file):
        if file != "list.m3u8":
            slot = self.first + int(file.removesuffix(".ts"))
            return picture(f"{quality} {self.name} {slot}", self.packets)

        slots = range(self.first, self.stop_at or self.now())
        if self.cached[0] != slots:
            entries = [
                f"#EXT-X-PROGRAM-DATE-TIME:{self.stamp(slot)}\n#EXTINF:{self.seconds},\n{number}.ts\n"
                for number, slot in enumerate(slots)
            ]
            self.cached = (slots, "".join(["#EXTM3U\n"] + entries).encode())
        return self.cached[1]

    def stamp(self, slot):
        return datetime.datetime.fromtimestamp(slot * self.seconds, datetime.timezone.utc).isoformat()


@contextlib.contextmanager
def worker(primary, backup, qualities, *options, stderr=None):
    """Runs $PROGRAM on the folder out, and kills it at the end of the block."""
    command = [os.environ["PROGRAM"], "run", "--out", "out", "--cards", "cards", *options]
    command += ["--primary", primary.url, "--backup", backup.url, "--segment", str(primary.seconds)]
    os.makedirs("cards", exist_ok=True)
    for quality in qualities:
        pathlib.Path(f"cards/{quality}.ts").write_bytes(picture(f"{quality} card -"))
        command += ["--quality", f"{quality}:1000000"]

    process = subprocess.Popen(command, stderr=stderr)
    try:
        yield process
    finally:
        process.kill()
        process.wait()


def command(name, *operands):
    """Runs one of $PROGRAM's other commands on the folder out, and returns the lines that it prints."""
    words = [os.environ["PROGRAM"], name, "--out", "out", *operands]
    return subprocess.run(words, check=True, stdout=subprocess.PIPE, text=True, timeout=30).stdout.splitlines()


def play(quality):
    """Returns each published segment's source and slot, and checks the rules on the way."""
    folder = pathlib.Path("out/public", quality)
    if not (folder / "index.m3u8").exists():
        return []

    seen, follows_break = [], False
    for line in (folder / "index.m3u8").read_text().splitlines():
        follows_break |= line == "#EXT-X-DISCONTINUITY"
        if line.startswith("#"):
            continue

        assert line == f"{len(seen)}.ts"
        with open(folder / line) as file:
            tag, source, slot = file.read(188).split()
        assert tag == f"G{quality}"
        assert follows_break or not seen or source == seen[-1][0] != "card"
        seen.append((source, None if source == "card" else int(slot)))
        follows_break = False

    slots = [slot for _, slot in seen if slot is not None]
    assert slots == sorted(set(slots)), "a stretch was published twice"
    return seen


def check_short_list(quality, count):
    """Checks that a short list has the newest `count` segments, just as the whole list does."""
    whole = pathlib.Path("out/public", quality, "index.m3u8").read_text()
    short = pathlib.Path("out/public", quality, "live.m3u8").read_text()
    first = whole.count(".ts\n") - count
    gone, file, kept = whole.partition(f"\n{first - 1}.ts\n")
    marks = gone.count("#EXT-X-DISCONTINUITY")
    assert file and "PLAYLIST-TYPE" not in short
    assert short.endswith(f"#EXT-X-MEDIA-SEQUENCE:{first}\n#EXT-X-DISCONTINUITY-SEQUENCE:{marks}\n{kept}")
    assert f"\n{quality}/live.m3u8\n" in pathlib.Path("out/public/live.m3u8").read_text()


def switches():
    """Returns the lines of switches.log, each from after its segment's number."""
    return [line.split(": ", 1)[1] for line in pathlib.Path("out/switches.log").read_text().splitlines()]


def side_by_side(*cases):
    """Runs functions at the same time, each in a process and a folder of its own."""

    def run(case):
        os.chdir(tempfile.mkdtemp(dir="."))
        case()

    fork = multiprocessing.get_context("fork")
    processes = [fork.Process(target=run, args=[case], name=case.__name__) for case in cases]
    for process in processes:
        process.start()
    for process in processes:
        process.join()
    failed = [process.name for process in processes if process.exitcode != 0]
    assert not failed, f"these failed: {failed}"


def wait_until(what, test, seconds=60, every=0.1):
    deadline = time.monotonic() + seconds
    while not test():
        assert time.monotonic() < deadline, f"gave up waiting for {what}"
        time.sleep(every)
