# Reviews

## 2027-01-08, of 2b9cb7b

I ran the built program against stand-in encoders whose files say which moment they show. Unless it
says otherwise, a case has two qualities and `--segment 1`.

These were fine: the usual ways to write stamps and addresses, CR LF and a BOM, absurd lengths and
numbers, both encoders on one host while one hangs, 429 and 503, servers that close connections, 60
stops by four signals with changing windows, a second worker, orders and `status` from three callers
at once, one worker fed by another's lists, `run` and `end` on a folder from before the short lists,
and lists of 31 MiB in two qualities and 22 MiB in five. I didn't try https, power cuts, a full disk,
real video or a real player.

### Bugs

**1. A worker whose folder is replaced writes over the broadcast that's now there.**
- Input: leave a rehearsal's worker running on `--out out`, with `--segment 2`. Between two of its
  segments, `rm -r out` or `mv out rehearsal`, and start the same command again.
- Right: one of the two exits with 1, or they keep to separate folders. SPEC.md says that a published
  segment never changes and that numbers rise by exactly one, and README.md that a folder that
  another worker has is refused.
- Seen: both kept running, with no warning. high/index.m3u8 had 1, 2, 7, 3, 8, 4, 9 segments in turn,
  and sent viewers to files that weren't there. The published 6.ts and 7.ts were later replaced by
  other footage, and the list ended up with five segments of the match twice.
- It takes only one worker if `--out` is a link. I pointed the link at an ended broadcast of 11
  segments while the worker ran. That broadcast's state, lists and files 4.ts to 6.ts were
  overwritten, and it was no longer ended. The worker said nothing.

**2. One stamp from the future keeps a healthy encoder off the air, after its clock is put right.**
- Input: the backup keeps all its segments in its list. Its first is stamped an hour ahead, as after
  a boot with the wrong time, and all the rest are right. Eight seconds into the run, the primary stalls.
- Right: a switch to the backup, which has the matching segment. NOTES.md bars such an encoder only
  "until it's seen to list a new segment that isn't" from the future, and it had listed eight. (README.md
  leaves this case out of what's proved.)
- Seen: cards for all 20 s that I watched, with "backup lists footage from 3596.641291s in the future",
  and the same in `status`. With a list of eight segments, which had dropped the bad one, it switched.
- The encoder on air is hit too. With the backup down and one such stamp in the primary's list,
  `order card` and then `order primary` left the card on. And when three of the primary's segments
  were stamped 12 s ahead, viewers got 14 cards though its stamps were right again after three,
  and then one of those stale segments.

**3. A fast encoder is switched to, and repeats the match, if its stalled list loses a segment.**
- Input: the backup's clock is 15 s fast. It's polled for 6 s, and stalls. 11 s later its list drops its
  newest segment, as a cache with an older copy would, and the primary stalls.
- Right: the card, which is what goes out if the list stays as it was. The backup has listed no new
  segment, so NOTES.md still bars it.
- Seen: "primary -> backup: primary stalled". After seconds 44 to 61 of the match, viewers got 47, 48
  and 49 again.

### For the owner to decide

I saw each of these. The first three aren't in NOTES.md.
- **A pause costs viewers of live.m3u8 part of the match.** After a 25 s pause with a 10 s window, the
  worker caught up at once, and a reader who fetched the short list every second never saw segments
  5 to 20. That follows from the ticket, but rule 10 says that viewers lose nothing.
- **A restart with other addresses can switch encoders with no mark and no line in the log.** I swapped
  `--primary` and `--backup`, whose numbers were in step. Putting in a spare encoder would look the same.
- **Published files aren't checked at a start.** With low/1.ts cut short and low/2.ts deleted, `run`
  carried on listing both, and neither it nor `status` said so.
- **A slow clock on air repeats any amount of the match.** The broadcast opened on a primary that was
  20 s slow. The switch to a backup with the right time repeated 20 s, with no warning. README.md
  warned only of fast clocks.
- **So does a fast one, in two cases.** One that was 4 s fast repeated 4 s. One that was 15 s fast and had
  stalled repeated 4 s once the worker was restarted, since a restart forgets what it found.
- **A bad file can be published for good.** One with no stated length that was cut between packets went
  out with a tenth of its bytes. One that held older footage than its list said went out as a repeat.
- **A long patience costs footage.** With `--patience 6s` and encoders that list three segments, a stall
  brought four cards, though the backup was healthy.
- **Links that leave a folder are refused.** A card that's a link to a file outside `--cards` gives
  exit code 2, and a public/ that's a link to a web root gives 1. The message tells the operator to edit
  package.stet, and README.md doesn't mention the limit.
