# Live playlist failover

`failover` keeps a live HLS broadcast going from two redundant encoders. It polls both, copies each
segment in every quality to a folder, and publishes one growing list for each quality. When the
encoder on air stalls, skips or loses a file, it switches to the other at the same moment of the
match. When both fail, it shows a holding card until one is back.

## Running it

`stet build` writes the program to tmp/main, and a TLS helper that has to stay beside it.

    tmp/main run --out final --cards cards \
      --primary http://encoder-a.example/live/QUALITY.m3u8 \
      --backup http://encoder-b.example/live/QUALITY.m3u8 \
      --quality 720p:3000000:1280x720 --quality 360p:800000:640x360

- `QUALITY` in an address stands for each quality's name. The encoders need MPEG-TS segments, the
  same boundaries, and `EXT-X-PROGRAM-DATE-TIME` stamps from synchronized clocks.
- `cards` has the holding card for each quality, here as 720p.ts and 360p.ts.
- `--segment` is the encoders' segment length in seconds, 2 by default. `--card-length` is how long
  the card plays, and `--patience` is how late a segment may be. Both default to one segment.

Serve final/public with any web server, and give players its index.m3u8. Each switch is logged to
standard error and to final/switches.log:

    2027-03-01T09:00:10.112Z segment 4: primary -> backup: primary stalled

It's safe to stop or kill the worker at any time, and the same command carries on from there. It
exits with 2 for a bad setting, and with 1 if it can't use or write the folder. After the match, stop
it, and tell players that the broadcast is over:

    tmp/main end --out final

To watch it fail over between two stand-in encoders, which takes about 15 seconds:

    (export PROGRAM="$PWD/tmp/main" demo="$PWD/test/outage.py"; cd "$(mktemp -d)" && "$demo")

## What's proved

All lists are written from one timeline, in which an entry's position is its sequence number.

- The timeline only grows, by one entry at a time, and no entry changes.
- By the encoders' time stamps, no two of its segments overlap by more than 50 ms, and each ends
  later than all before it. Unless a card comes between two segments, their boundaries are within
  50 ms. The card, and a segment of over 50 ms that starts exactly at the boundary, are never refused.
- Every change of encoder, and every change to or from the card, has a reason in the timeline.
- Publishing a segment writes the files for the next number only. It then saves the timeline, and
  only after that replaces the lists.
- Once a segment is overdue, the decision is never to wait. Footage that's chosen always fits the
  timeline.

A saved timeline is checked against these rules at each start.

## What's only tested

- Reading the encoders' lists, lining up their qualities, and fetching and checking their files.
- Which encoder is chosen, when a segment counts as overdue, and whether the reason is the right one.
- The text of the lists and the log: the numbers, the marks at breaks, and that all qualities agree.
- That kills, power cuts and a failing disk leave what viewers have seen unchanged.

src/main.tests runs the whole program against simulated encoders, and the scripts in test/ run the
built one. slow/long_final.py publishes four hours in five qualities. No test uses real video or a
real player.
