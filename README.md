# Live playlist failover

`failover` keeps a live HLS broadcast going from two redundant encoders. It polls both, copies each
segment in every quality to a folder, and publishes a whole list and a short one for each quality.
When the encoder on air stalls, skips or loses a file, it switches to the other at the same moment
of the match. When both fail, it shows a holding card until one is back. The operator can also order
either encoder, or the card.

## Running it

`stet build` writes the program to tmp/main, and a TLS helper that has to stay beside it.

    tmp/main run --out final --cards cards \
      --primary http://encoder-a.example/live/QUALITY.m3u8 \
      --backup http://encoder-b.example/live/QUALITY.m3u8 \
      --quality 720p:3000000:1280x720 --quality 360p:800000:640x360

- `QUALITY` in an address stands for each quality's name. The encoders need MPEG-TS segments, the
  same boundaries, and `EXT-X-PROGRAM-DATE-TIME` stamps from synchronized clocks.
- Keep those clocks right. One that's up to 5 s fast isn't noticed, and a switch to its encoder can
  repeat that much of the match.
- An encoder that stamps further ahead than that isn't switched to, until it lists a new segment that
  isn't from the future. Where a list's stamps go back, the later entries are trusted.
- Stamps need a time zone, such as `Z` or `+01:00`, and a file's address mustn't change between two
  reads of its list, as it does with a token that's made for each. Otherwise the encoder isn't used.
- A list may be up to 32 MiB, and a segment's file up to 256 MiB.
- `cards` has the holding card for each quality, here as 720p.ts and 360p.ts.
- `--segment` is the encoders' segment length in seconds, 2 by default. `--card-length` is how long
  the card plays, and `--patience` is how late a segment may be. Both default to one segment.
- `--window` is how long the short lists play, such as `30s`. It's ten segments by default, and has
  to be at least three.

Serve final/public with any web server. It has two addresses, which use the same files:

| Give | To | Its lists have |
|-|-|-|
| live.m3u8 | Viewers who don't rewind, and above all those on phones | The fewest of the newest segments that fill the window. That's about 1 KB by default, however long the broadcast runs. |
| index.m3u8 | Viewers who want to rewind, pause for long, or watch after the end | The whole broadcast. After four hours that's 550 KB, which a player fetches again for each segment. |

To change the window during a match, stop the worker and start it with the new one. A shorter window
applies at once, and the lists grow into a longer one as segments are published. A broadcast that
was begun before there were short lists gains them at its next `run` or `end`. Once this program has
written a folder's state or order, an older one can't read it.

Each switch is logged to standard error and to final/switches.log:

    2027-03-01T09:00:10.112Z segment 4: primary -> backup: primary stalled

The broadcast doesn't wait for standard error. If that isn't read, lines wait and then are dropped,
and a later line says how many. switches.log always has every switch.

You can start the worker before the encoders. It shows the card in place of a list that's over a
minute old, until that encoder lists a new segment. If the worker is suspended, that time isn't held
against the encoders, and it carries on with the next segment if that's still listed. If not, viewers
get a card, and then the oldest segment that's still there to be fetched.

It's safe to stop or kill the worker at any time, and the same command carries on from there. After
the match, stop it, and tell players that the broadcast is over:

    tmp/main end --out final

That ends the short lists too, with the segments that they have.

A worker keeps to the folder that it opened. If you move or delete that, or point `--out`'s link
elsewhere, it exits with 1 by its next segment, and changes nothing in the folder that's there now.
There are two limits:
- If you've put a link inside the folder, what's behind it is written by its path, just after a check.
  So a replacement in the instant of such a write can't be ruled out.
- Another broadcast's files that are copied or moved into a running worker's folder aren't noticed.

To watch it fail over between two stand-in encoders, which takes about 15 seconds:

    (export PROGRAM="$PWD/tmp/main" demo="$PWD/test/outage.py"; cd "$(mktemp -d)" && "$demo")

## Choosing what's on air

The worker can't see pictures, so you can overrule it. Both commands work whether or not it's running,
and in an existing folder before the broadcast begins.

    tmp/main order --out final backup

| Order | What viewers get |
|-|-|
| `primary`, `backup` | That encoder, from the next boundary. While it can't be used they get the card, and never the other. |
| `card` | The card, within a segment. At least one goes out, even if you replace the order at once. |
| `auto` | Whichever encoder works, as with no order. It causes no switch by itself. |

The latest order stands, even through a crash or a power cut. Once it's saved, viewers get at most one
more segment that it rules out. When `card` is replaced, footage comes back only with a segment that
its encoder hadn't yet listed. If the worker was stopped or paused, or had lost the list, it waits for
a newer segment than the next list has.

The card also covers by time, for an encoder that stalls under it and then catches up. Take the time
from when the last footage went out until you replaced `card`. No segment that ends within that long
of that footage's end goes out, from either encoder, even after a restart.

- **The last seconds before you replaced `card` can still go out,** as many as that footage was behind
  the match, plus the segment that was being made. So keep the card on for that long after what you're
  covering is over. That's a segment plus the encoder's delay and a poll, unless the worker was catching up.
- **Before any footage has been shown, only what was listed is covered.** An encoder that stalls under
  an opening card can still air what it lists late.
- If this machine's clock is put forward under the card, footage is held back for that much longer.

    $ tmp/main status --out final
    order: auto
    worker: running
    on air: primary, segment 41
    primary: listing new footage
    backup: stalled

A worker that's suspended is still `running`. An encoder's line goes by its lists alone, even if it's
ruled out, and says nothing of its files or pictures. It's `unknown` if the worker is stopped, hasn't
heard from it yet, or has been paused for over three segments.

## Known limits

**Clocks and stamps**
- A switch from an encoder whose clock is slow repeats that much of the match. A backup whose clock is
  slow may be too far behind to take over, though `status` says "listing new footage".
- A restart forgets which clocks were fast. So a fast encoder that has stalled can then be switched to,
  and repeat the match. So can one that lists new footage so late that it's no longer from the future.
- Stamps that were ahead while the worker was stopped or paused are only caught if a later entry goes
  back over them. A stamp that's far behind hides the entries before it until a right one follows.
- The encoder on air is followed even if it runs ahead of real time, which shuts out the other for as long.
- A leftover list can open the broadcast if this run saw it grow, so restart the worker after a
  rehearsal. Two cached copies of one can pass for growth too.

**Encoders**
- Each `EXT-X-DISCONTINUITY` needs a stamp after it, and a file's name can't have a colon.
- A short last segment, as from an encoder that's stopped cleanly, can cost a card.
- One failed request for a list, just after a fetch, brings a switch, and the log blames the file.
- A file that's cut off between packets and has no stated length, or that holds the wrong footage, is
  published for good.
- A `--patience` that outlasts the other encoder's list makes a stall cost cards and footage.
- A restart with other addresses can switch encoders with no mark and no line in the log.

**Pauses**
- The worker catches up at once, so viewers of live.m3u8 miss whatever doesn't fit the window.
- After a card, one failed fetch can give up all that a pause had put off, unless it's of the oldest
  segment in its list.

**The folder and the terminal**
- Give the broadcast a folder of its own. Files there named `news` or `switches.log` are replaced.
- Links can't lead out of `--out` or `--cards`, so point the web server at public/ itself.
- A published file that's later deleted or damaged stays listed, and some damage to the state isn't
  noticed. That can change the log, or point viewers to a folder with no segments.
- switches.log is replaced at each switch, so follow it with `tail -F`.
- With `stty tostop`, a worker in the background is stopped at its first line. Send standard error to a file.

## Exit codes

| Code | Meaning |
|-|-|
| 1 | The folder can't be used or written: it's missing or was replaced, its state is damaged or gone, another worker has it, or its broadcast has ended. `run` and `status` also refuse a damaged order until you give a new one. A worker that's already running keeps its last. |
| 2 | A setting or a source is wrong. |
| 101 | The program panicked, which is a bug, or `order` or `status` couldn't write its output. |
| 102 | Memory ran out. Long lists take a lot: two of 32 MiB need about 700 MB, and hostile ones over 2 GB. |

If an encoder uses https, the worker prints nothing for 101 or 102, and the code is all that you get.
After either, start it again, and it carries on.

## What's proved

The worker keeps one record of what it has published, the timeline, with an entry for each segment or
card. All lists are written from it. These limits apply to everything below:

- **Footage is known only by its time stamps,** and "the same" means within 50 ms. Nothing compares
  the pictures. So a switch can still repeat the match if the new encoder's clock is fast, or the old
  one's is slow.
- **An encoder is known only as the primary or the backup.** If you restart with another address for
  the one on air, the change may get no mark and no line in the log.
- **The proofs assume that nothing else changes what's in the folder.**
- **The proofs start from an encoder's parsed list, and stop at the calls that save a file.**

**The timeline**
- It only grows, by one entry at a time, and no entry changes.
- No two segments of footage overlap by more than 50 ms, and each ends later than all before it.
- Unless a card comes between them, each starts where the one before it ended.
- It never refuses the card, or a segment of over 50 ms that starts exactly where the footage ended.
- Every break has a reason, apart from one between two cards.

**What viewers get**, reading a list as src/player.stet says that a player does
- Sequence numbers rise by exactly one, and in a whole list they start at 0. Segment N is the file
  N.ts, and has the time stamp of the timeline's entry N.
- A break is marked between two segments just if the encoder changes, either is a card, or the encoder
  marked one or broke its numbering in any quality.
- All qualities switch at the same segment. Once an entry is published, every whole list has the
  whole timeline, and every short list has the same end of it.
- A short list has the fewest of the newest entries that fill the window, except that it never gets
  back one that it has dropped. Its start is saved before it's shown, for the next run to keep to.
- A short list says how many breaks came before its first segment.
- An encoder offers a segment just when all its qualities have a trusted entry for the same stretch.
  A list's trusted entries are in order, overlong ones apart, and its last is among them. That no
  others are left out, but for those that were seen to be stamped ahead, is only tested.
- Each quality gets the file that was fetched for its own segment, and only if that's still listed for
  the same stretch afterward. A card goes out with the card's files.
- Publishing writes segment files under the next number only. Those, the timeline and the record of
  ordered cards are safely on disk before the lists are replaced.
- Once it has started, a worker saves files only through a folder that it holds open, or by their path
  after a check of `--out`. That check also comes before each entry. That it tells one folder from
  another is only tested.

**What's chosen next.** This is proved of one decision, given the news of the encoders. That the news
is right and fresh, and that the worker does what was decided, are only tested. After a fetch that fails
or is too slow, the news is that its encoder offers nothing, or during the card only later segments.

What's never chosen:
- Footage that isn't on offer, is too long for `--segment`, or doesn't fit the timeline.
- Footage from an encoder that the order rules out, or that's recorded as covered by an ordered card,
  whether by its lists or by time.
- A switch to an encoder whose clock is recorded as over 5 s fast. A lost or unchanged list doesn't
  clear that record, nor does one that ends with a segment that's remembered. That's proved of each
  quality's list. Passing the lists on and remembering them are only tested, and a restart clears it.
- To open the broadcast, footage that ended over a minute ago, unless this run has seen its encoder
  list something later, which wasn't in the first list that it found.
- A card that cuts into the match before the next segment is overdue, unless it's ordered, or viewers
  are a segment behind for a pause and a list has moved past that segment.
- After such a pause, footage that's over 100 ms later than a working encoder's oldest, unless some of
  that was shown or covered, or the cards have run for longer than the pause.
- To wait, once a segment is overdue, or once a pause has cost it and both encoders have since listed
  later footage.

What's always chosen:
- An ordered card, at once. After another card, it waits until the list is a card behind real time.
- The encoder on air, if it offers the next segment at a length that's allowed.
- The ordered encoder, with no wait, if it offers that segment.
- Footage or a wait, and not the card, while either encoder offers that segment. After a bad file or an
  ended list, it's the footage.
- At the start or during the card, footage, once the allowed encoders have been polled and one has
  something new and nothing too long. At the start, its list mustn't have ended or be too old. During
  the card, any cards that are owed go first, until they've taken a segment to write.

The last four hold only while no card is ordered or still to go out, for footage that the order allows
and no card covered. An encoder that isn't on air also mustn't be recorded as fast, or offer anything
from over 5 s in the future.

**Orders** are proved a step at a time. That the steps add up to "at most one more segment" and "what
the card covered stays covered" is only tested, as is passing the polls and the saved record to them.
- Footage is only published if the worker's last check for a new order said that there was none. That
  the check finds a new order, and is made before every segment, is only tested.
- A new order for the card, even one that's already replaced, records all footage as covered. No other
  order changes that record.
- Only a poll that began after the worker read the replacement ends an encoder's cover. All the footage
  that's recorded for it stays covered, unless it has served a list that's earlier than all of that.
- The time under the card is settled once, when that order has been replaced, and as given above. That
  it's worked out from the right footage and the right time of replacement is only tested.
- `status` reads the broadcast without changing it. `order` reads it in the same way, and saves an order
  only if that succeeds and the broadcast hasn't ended.

**How long the list stands still** is proved only in part. That it really keeps growing is only tested,
and needs a running worker and a disk that takes a card within 200 ms.
- Every fetch is given a time limit that ends within three segments of when the list last grew, unless
  `--patience` is over one segment. At most 100 ms of each pause is counted. Noting when the list grew,
  and keeping to the limit, are only tested.
- The work of parsing and matching the encoders' lists is always handed to one helper. That the helper
  keeps a huge list from holding up the broadcast is only tested.

**Memory and standard error**
- Every request for a list tells the HTTP client to stop at 32 MiB. That it does is only tested.
- At most 1,000 lines wait for standard error, and the code that polls and publishes never uses the
  log that waits for a reader. That nothing else makes it wait for one is only tested, with pipes, a
  socket and a terminal.

## What's checked as it runs

- A saved timeline is checked at each start against the timeline's rules, and against the lists that
  viewers have been given, whole and short. So is the short lists' saved start. The segments' files
  aren't checked again, so one that's deleted or damaged stays listed.
- Each entry is checked to fit the timeline, and to have a file for each quality, before it's written.
- An order is checked against its checksum each time that it's read.
- Each card and each fetched file is checked to be whole MPEG-TS packets.

## What's only tested

- Polling and parsing the encoders' lists, the HTTP requests, and the test for MPEG-TS.
- That each setting has its effect, when a segment counts as overdue, and how soon it goes out.
- That an encoder that's in time is never left, and that one whose files can't keep up is.
- That a pause brings no switch or card while the next segment is listed, how far behind it has put
  viewers, and that it loses no footage that could be fetched.
- That an encoder with a slow clock comes to count as live, that one whose clock is put right is used
  again, and that what it stamped ahead doesn't go out.
- The order of the lines on standard error, and the count of those that were dropped.
- Which list's address and which card belong to each quality, and that files are fetched from the
  encoder that was chosen.
- That a second worker is kept out of the folder.
- Which encoder is joined and where, at the start and after the card, and how many cards go out.
- That an order outlasts a crash, how soon it's noticed, and that `card` always puts out a card.
- What `status` and `order` print, and that neither holds up a worker or keeps one from starting.
- The window's default and its least, that `end` leaves the short lists their segments, and that an
  older broadcast gains them.
- That the window makes no difference to the whole lists, the files or the log.
- The text of the log, and whether its reasons are the right ones.
- The paths of the files, the lists of qualities, the digits of a length and the lists' other tags.
- That kills, power cuts and a failing disk leave what viewers have seen unchanged.

src/main.tests runs the whole program against simulated encoders. It draws pairs that differ in
their stamps, boundaries, segment lengths and delays, each with up to three faults, and looks at the
lists every 20 ms. src/operator.tests also draws up to six orders, among kills, pauses and power cuts.
src/clocks.tests draws wrong stamps and older copies of lists, src/long_pause.tests pauses that outlast
the lists, and src/replaced_folder.tests the moment at which the folder is replaced.
src/short_lists.tests follows a short list through up to four runs, each with its own window.
The scripts in test/ run the built program, and slow/long_final.py publishes four hours in five
qualities. No test uses real video or a real player.
