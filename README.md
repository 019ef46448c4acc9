# Live playlist failover

`failover` keeps a live HLS broadcast going from two redundant encoders. Its worker copies each
segment, in every quality, to a folder that any web server can give to viewers. When the encoder on
air stalls, skips or loses a file, the worker switches to the other at the same moment of the match.
When both fail, it shows a holding card until one is back.

## Try it

Run this from the top of the project. It needs Python 3, and takes about 20 seconds after the build.
The primary of the two stand-in encoders stalls after five seconds. Their files hold no real video.

```sh
stet build
rm -rf tmp/demo && mkdir -p tmp/demo/cards
printf '%-188s' G | tee tmp/demo/cards/720p.ts > tmp/demo/cards/360p.ts
python3 demo/encoders.py &
sleep 1

tmp/main run --out tmp/demo/final --cards tmp/demo/cards \
  --primary http://127.0.0.1:8101/QUALITY/list.m3u8 \
  --backup http://127.0.0.1:8102/QUALITY/list.m3u8 \
  --quality 720p:3000000:1280x720 --quality 360p:800000:640x360 &
worker=$!

sleep 12
tmp/main status --out tmp/demo/final
kill $worker; wait
tmp/main end --out tmp/demo/final
```

You'll see these lines, with other times and perhaps other segment numbers. The viewers' lists are
then in tmp/demo/final/public.

    2027-03-01T09:00:01.012345Z segment 0: start -> primary: primary is live
    2027-03-01T09:00:08.031207Z segment 3: primary -> backup: primary stalled
    order: auto
    worker: running
    on air: backup, segment 6
    primary: stalled
    backup: listing new footage

## Running a broadcast

Give `run` your own encoders, cards and qualities. If you move tmp/main, keep the TLS helper that's
built with it beside it.

- In `--primary` and `--backup`, the word `QUALITY` stands for each quality's name. The encoders need
  MPEG-TS segments, the same boundaries, and `EXT-X-PROGRAM-DATE-TIME` stamps from synchronized clocks.
- Each `--quality` has a name, a bandwidth and, if you like, a picture size. The `--cards` folder has
  a holding card for each, named as in 720p.ts.
- `--segment` is the encoders' segment length in seconds, which is 2 by default.
- `--card-length` is how long the card plays, and `--patience` is how late a segment may be. Each is
  one segment by default.
- `--window` is how long the short lists play, such as `30s`. It's ten segments by default, and has to
  be at least three. It changes nothing else.

Serve the public/ folder inside `--out`. Give most viewers live.m3u8, whose short lists have just the
newest segments. Give index.m3u8, which has the whole broadcast, to those who want to rewind.

Each switch is logged to standard error and to switches.log. You can start the worker before the
encoders, and it's safe to kill it at any time, since the same command carries on from there. After
the match, stop the worker and run `end`, which tells players that the broadcast is over.

## Choosing what's on air

The worker can't see pictures, so you can overrule it with `tmp/main order --out FOLDER SOURCE`. Both
`order` and `status` work whether or not the worker is running, and the latest order outlasts a crash
or a power cut.

| Source | What viewers get |
|-|-|
| `primary`, `backup` | They get that encoder from the next boundary, and the card while it can't be used. |
| `card` | They get the card within a segment, and at least once. The footage that it covers never goes out, within the limits below. |
| `auto` | They get whichever encoder works, as with no order. |

## Exit codes

| Code | Meaning |
|-|-|
| 1 | The folder can't be used or written. It may be missing, replaced or damaged, another worker may have it, or its broadcast may have ended. |
| 2 | A setting or a source is wrong. |
| 101 | The program panicked, which is a bug, or `order` or `status` couldn't write its output. |
| 102 | Memory ran out. |

After 101 or 102, start the worker again. If an encoder uses https, it prints nothing for those two.

## Known limits

**Clocks and stamps**
- A clock that's up to 5 s fast isn't noticed, and a switch to its encoder can repeat that much of the match.
- A switch from an encoder whose clock is slow repeats that much of the match. A backup whose clock is
  slow may be too far behind to take over, though `status` says "listing new footage".
- A restart forgets which clocks were fast. So a fast encoder that has stalled can then be switched to,
  and repeat the match. So can one that lists new footage so late that it's no longer from the future.
- Stamps that were ahead while the worker was stopped or paused are only caught if a later entry goes
  back over them. A stamp that's far behind hides the entries before it until a right one follows.
- The encoder on air is followed even if it runs ahead of real time, which shuts out the other for as long.
- A leftover list can open the broadcast if this run saw it grow, so restart the worker after a
  rehearsal. Two cached copies of one can pass for growth too.

**Encoders**
- Stamps need a time zone, and each `EXT-X-DISCONTINUITY` needs a stamp after it.
- A file's name can't have a colon, and its address mustn't change between two reads of its list.
- A list may be up to 32 MiB, and a segment's file up to 256 MiB. With one quality and two lists of
  that size, the worker's memory was measured at about 510 MB, and at 2.7 GB if they were as dense as
  a hostile encoder might make them. Each further quality adds to that.
- A short last segment, as from an encoder that's stopped cleanly, can cost a card.
- One failed request for a list, just after a fetch, brings a switch, and the log blames the file.
- A file that's cut off between packets and has no stated length, or that holds the wrong footage, is
  published for good.
- A `--patience` that outlasts the other encoder's list makes a stall cost cards and footage.
- A restart with other addresses can switch encoders with no mark and no line in the log.

**The ordered card**
- The last seconds before you replace `card` can still go out, as many as the last footage was behind
  the match, plus a segment. So keep the card on for that long after what you're covering is over.
- Before any footage has been shown, the card covers only what was listed. An encoder that stalls
  under an opening card can still air what it lists late.
- If this machine's clock is put forward under the card, footage is held back for that much longer.

**Pauses**
- A worker that was suspended catches up at once, so viewers of live.m3u8 miss whatever doesn't fit
  the window.
- After a card, one failed fetch can give up all that a pause had put off, unless it's of the oldest
  segment in its list.

**The folder and the terminal**
- Give the broadcast a folder of its own. Files there named `news` or `switches.log` are replaced.
- A worker exits if its folder is moved, deleted or replaced. But it doesn't notice another broadcast's
  files that are copied in, and a write through a link inside the folder can reach one that replaces
  it in that instant.
- Links can't lead out of `--out` or `--cards`, so point the web server at public/ itself.
- A published file that's later deleted or damaged stays listed, and some damage to the state isn't
  noticed. That can change the log, or point viewers to a folder with no segments.
- An older version of this program may not be able to read a folder that this one has written.
- switches.log is replaced at each switch, so follow it with `tail -F`.
- With `stty tostop`, a worker in the background is stopped at its first line. Send standard error to a file.

## What's proved

The proofs start from an encoder's parsed list, stop at the calls that save a file, and assume that
nothing else changes the folder. They know footage only by its stamps, to within 50 ms.

- The record of what has been published only grows. No stretch of the match is in it twice, none is
  skipped without a card, and every switch has a reason.
- Every quality's list is written from that record, so they all switch together. Sequence numbers rise
  by exactly one, and every break is marked.
- A short list has the fewest of the newest segments that fill the window, except that it never gets
  back one that it has dropped.
- Segment files are written only under the next number, and are safely on disk before any list names
  them. Each quality gets the file that was fetched for its own segment.
- No decision chooses footage that's too long, that the order rules out, or that's recorded as covered
  by a card. None switches to an encoder whose clock is recorded as over 5 s fast, or opens with footage
  from over a minute ago unless its encoder has been seen to list something later.
- No decision waits once a segment is overdue. None cuts to the card before then, unless the card is
  ordered or a pause has cost that segment.
- Unless an order or its cover stands in the way, the encoder on air is kept while it has the next
  segment at a length that's allowed. Nor does the card cut in while the other has that and a sound clock.
- A clock's recorded lead is at least how far the last entry of any quality's list is ahead. Lists that
  are lost, are empty or end as before don't lower it.
- A new order for the card records all footage as covered, and only a poll that began after that order
  was replaced ends an encoder's cover. `status` reads the broadcast without changing it.
- Every fetch is given a time limit that ends within three segments of when the list last grew, not
  counting pauses, unless `--patience` is over one segment. At most 1,000 lines wait for standard error.

`stet prove --list-claims` lists these and the finer claims. Some other rules are checked as the
program runs. At each start, the saved record is checked against its rules and the viewers' lists. An
order is checked against its checksum, and each card and fetched file to be whole MPEG-TS packets.

## What's only tested

The proofs about decisions cover one at a time, given what's known of the encoders. That this knowledge
is right and fresh, and that the worker does what was decided, are only tested. So are these:

- The lists really keep growing, whatever the encoders and standard error do.
- Encoders' lists are polled and parsed correctly, and the right thing is tried after a failed fetch.
- Kills, power cuts and a failing disk leave what viewers have seen unchanged.
- A pause loses no footage that can still be fetched, and a clock that's put right is trusted again.
- Viewers get at most one more segment that an order rules out, and what a card covered stays covered.
- A second worker is kept out of the folder, and a folder that's been replaced is noticed.
- Each setting has its effect, and a segment counts as overdue at the right time.
- Each file has the right name, and the log and `status` say the right things.

The tests in src/scenes run the whole program against simulated encoders with drawn faults. The scripts
in test/ run the built program, and slow/long_final.py publishes four hours in five qualities. No test
uses real video or a real player.

## Finding your way in the code

src/planner.stet decides what goes out next, and src/timeline.stet records what has. The worker's tasks
are in src/worker, and all that touches the broadcast's folder is in src/folder. NOTES.md has the rules
in detail. Check a change with `stet prove --thorough` and `stet test --thorough --scripts`.
