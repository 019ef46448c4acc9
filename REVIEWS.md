# Reviews

Bugs 1 to 4 below have since been fixed, and so has the second review's first gap. The owner has
accepted the rest, which README.md gives as known limits.

## 2027-01-08, of 2b9cb7b

I ran the built program against stand-in encoders whose files say which moment they show. Unless it
says otherwise, a case has two qualities and `--segment 1`.

These were fine: the usual ways to write stamps and addresses, CR LF and a BOM, absurd lengths and
numbers, both encoders on one host while one hangs, 429 and 503, servers that close connections, 60
stops by four signals with changing windows, a second worker, orders and `status` from three callers
at once, one worker fed by another's lists, `run` and `end` on a folder from before the short lists,
and lists of 31 MiB in two qualities and 22 MiB in five. I didn't try https, power cuts, a full disk,
real video or a real player.

### Bugs

**1. A worker whose folder is replaced writes over the broadcast that's now there.**
- Input: leave a rehearsal's worker running on `--out out`, with `--segment 2`. Between two of its
  segments, `rm -r out` or `mv out rehearsal`, and start the same command again.
- Right: one of the two exits with 1, or they keep to separate folders. SPEC.md says that a published
  segment never changes and that numbers rise by exactly one, and README.md that a folder that
  another worker has is refused.
- Seen: both kept running, with no warning. high/index.m3u8 had 1, 2, 7, 3, 8, 4, 9 segments in turn,
  and sent viewers to files that weren't there. The published 6.ts and 7.ts were later replaced by
  other footage, and the list ended up with five segments of the match twice.
- It takes only one worker if `--out` is a link. I pointed the link at an ended broadcast of 11
  segments while the worker ran. That broadcast's state, lists and files 4.ts to 6.ts were
  overwritten, and it was no longer ended. The worker said nothing.

**2. One stamp from the future keeps a healthy encoder off the air, after its clock is put right.**
- Input: the backup keeps all its segments in its list. Its first is stamped an hour ahead, as after
  a boot with the wrong time, and all the rest are right. Eight seconds into the run, the primary stalls.
- Right: a switch to the backup, which has the matching segment. NOTES.md bars such an encoder only
  "until it's seen to list a new segment that isn't" from the future, and it had listed eight. (README.md
  leaves this case out of what's proved.)
- Seen: cards for all 20 s that I watched, with "backup lists footage from 3596.641291s in the future",
  and the same in `status`. With a list of eight segments, which had dropped the bad one, it switched.
- The encoder on air is hit too. With the backup down and one such stamp in the primary's list,
  `order card` and then `order primary` left the card on. And when three of the primary's segments
  were stamped 12 s ahead, viewers got 14 cards though its stamps were right again after three,
  and then one of those stale segments.

**3. A fast encoder is switched to, and repeats the match, if its stalled list loses a segment.**
- Input: the backup's clock is 15 s fast. It's polled for 6 s, and stalls. 11 s later its list drops its
  newest segment, as a cache with an older copy would, and the primary stalls.
- Right: the card, which is what goes out if the list stays as it was. The backup has listed no new
  segment, so NOTES.md still bars it.
- Seen: "primary -> backup: primary stalled". After seconds 44 to 61 of the match, viewers got 47, 48
  and 49 again.

### For the owner to decide

I saw each of these. The first three aren't in NOTES.md.
- **A pause costs viewers of live.m3u8 part of the match.** After a 25 s pause with a 10 s window, the
  worker caught up at once, and a reader who fetched the short list every second never saw segments
  5 to 20. That follows from the ticket, but rule 10 says that viewers lose nothing.
- **A restart with other addresses can switch encoders with no mark and no line in the log.** I swapped
  `--primary` and `--backup`, whose numbers were in step. Putting in a spare encoder would look the same.
- **Published files aren't checked at a start.** With low/1.ts cut short and low/2.ts deleted, `run`
  carried on listing both, and neither it nor `status` said so.
- **A slow clock on air repeats any amount of the match.** The broadcast opened on a primary that was
  20 s slow. The switch to a backup with the right time repeated 20 s, with no warning. README.md
  warned only of fast clocks.
- **So does a fast one, in two cases.** One that was 4 s fast repeated 4 s. One that was 15 s fast and had
  stalled repeated 4 s once the worker was restarted, since a restart forgets what it found.
- **A bad file can be published for good.** One with no stated length that was cut between packets went
  out with a tenth of its bytes. One that held older footage than its list said went out as a repeat.
- **A long patience costs footage.** With `--patience 6s` and encoders that list three segments, a stall
  brought four cards, though the backup was healthy.
- **Links that leave a folder are refused.** A card that's a link to a file outside `--cards` gives
  exit code 2, and a public/ that's a link to a web root gives 1. The message tells the operator to edit
  package.stet, and README.md doesn't mention the limit.

## 2027-01-08, second review, of 128e4dc

I looked where the review above didn't, with the same kind of stand-in encoders and the same default
case. The code hasn't changed, so bugs 1 to 3 still stand, and the numbers here carry on from them.

These were fine: https with trusted and untrusted certificates, handshakes that hang, a TLS helper that's
killed or suspended, `nohup`, standard error closed or on /dev/full, a segment's write that fails and then
a restart, stamps from the years 0 to 9999, extreme settings, odd names for folders and segments, a
backup with lists of 22 MiB in five qualities on one core, and four minutes of random faults over https,
with no growth in memory or open files. I didn't try power cuts, a disk that's really full, DNS, real
video or a real player.

### Bugs

**4. A pause just longer than the encoders' lists loses footage that they still have, and at times all of it.**
- Input: `--segment 2`, and two healthy encoders that list 15 segments and serve every file that's asked
  for. Suspend the worker after the match's segment 2, and resume it about 31 s later, when they list
  4 to 18. Only 3 is gone. I ran this 30 times, with answers that took 20, 100 or 300 ms, and resumed at
  ten points in a segment.
- Right: a card for 3, and then 4 onward. Rule 10 says that viewers lose none of the match to a pause
  while its encoder still has it.
- Seen: no run published 4. In 26 runs viewers got two cards and then 5 or 6. In the other four they got
  two cards and then 19 or 20, so they lost 30 s or more, nearly all of it still listed. The log says only
  "skipped 4s past the boundary", or 6s, and then "has new footage". NOTES.md allows a jump to the newest
  if a file can't be fetched, but no request failed here.

**5. A list left over from a rehearsal opens the broadcast, if the worker was running at the rehearsal.**
- Input: `order backup`, with the backup down, and then `run`. The primary lists new segments for 5 s,
  and stops without ending its list. 75 s later, `order auto`.
- Right: the card, which is what goes out if the primary stops just before the worker starts. Rule 9 says
  that a list left over from more than a minute ago never opens the broadcast. (NOTES.md and README.md
  excuse an encoder that this run has seen list a later segment. That suits a slow clock, but this list
  had stood still for 75 s, and `status` called it "stalled".)
- Seen: "card -> primary: primary is live", the rehearsal's last segment, and then cards again. It needs no
  order: the same happened when the rehearsal's files gave 403, and that was put right 75 s later.

**6. One failed request for a list brings a switch at once, and the log blames a file.**
- Input: both encoders are healthy. The primary answers just one request with 503: the first for its
  high list after it has sent a high segment. Every file is served.
- Right: no switch. NOTES.md says that a lost list waits until the segment is overdue. Half a second of
  503s between two segments did bring none.
- Seen: "primary -> backup: primary has a file that can't be fetched (high: HTTP status 503)", under 0.1 s
  after the segment was listed. Viewers got a break, and the worker stayed on the backup.

**7. A terminal can stop the broadcast through standard error.**
- Input: `stty tostop`, and then `run … &` in a shell with job control.
- Right: the lists keep growing "whatever happens to standard error" (rule 8).
- Seen: the worker was "Stopped (tty output)" at its first line. Eight seconds later the lists had one
  segment, and no card. Few terminals are set this way.

### For the owner to decide

I saw each of these. The first is the most serious thing in this review.
- **An encoder that stalls under an ordered card can then air everything that the card covered.** With
  `--segment 2`, the card was on for 30 s, and the backup's list stood still for that time. Just after
  `order auto` the backup began to catch up. The worker joined it, though the primary was healthy, and
  viewers got all 30 s. The same happened with `order primary` and a stalled primary. Rule 12 is kept,
  since none of it had been listed, but README.md warns only of "the last seconds".
- **An encoder that's stopped cleanly can cost a card, though the other is healthy.** With `--segment 2`,
  the primary listed a last segment of 0.7 s and ended its list. That went out, so the backup had no
  matching boundary. Viewers got a card and lost 1.3 s, and the log said that the backup "skipped".
- **The encoder on air is followed into the future, which shuts out the other.** The primary listed 40 s
  of footage in 4 s, with continuous stamps, and stalled. Viewers got 36 cards, and the log said that the
  healthy backup had "stalled".
- **`status` doesn't show that a backup is too far behind to take over.** One whose clock was 20 s slow was
  "listing new footage" there, and "stalled" in the log, while viewers got 19 cards.
- **A break with no stamp after it loses an encoder.** Its list kept every segment, and stamped only the
  first. After one `EXT-X-DISCONTINUITY` it was "stalled", though its list kept growing. Neither README.md
  nor NOTES.md says that a break needs a stamp.
- **One failed fetch after a card gives up all that a pause had put off.** After a 30 s pause on the card,
  a single 503 cost viewers 30 s that the encoder still had. NOTES.md says so, but it goes against rule 10.
- **Two copies of one leftover list pass for a live encoder.** A day-old list gained one day-old segment,
  as it would behind two caches, and that segment opened the broadcast.
- **Some damage to the state isn't noticed.** `end` accepted 467 of 1,596 changes of one bit, and none
  made it panic. In 191 it rewrote switches.log differently. In 8 it pointed viewers to a new folder with
  no segments, such as iigh/ for high/, and left that quality's real lists unended.
- **The operator's own files can be lost.** `run` in an existing folder replaced a `news` and a
  `switches.log` that weren't its own, with no warning.
- **`tail -f switches.log` shows no new switches,** since the file is replaced each time.
- **A file's name can't have a colon,** as in `2027-01-08T15:56:28-4.ts`. Its "address is invalid". That's
  so by RFC 3986, but README.md doesn't mention it.
