# Notes

## Rules that must always hold
1. The program never changes or removes a segment that viewers have been given, even after a crash.
   It leaves the short lists in time, but stays in the folder and the whole lists.
2. Sequence numbers rise by exactly one.
3. All qualities switch at the same moment.
4. Viewers never see a stretch of the match twice, even when an encoder restarts its numbering. That
   goes by the stamps, so a wrong clock or a wrong file can still bring a repeat.
5. The list keeps growing: from the other encoder at a matching boundary, or else with the card.
   Whatever the encoders do, it stands still for at most a segment, plus the patience, plus the longer
   of the two. That's three segments by default. Time for which the worker is paused isn't counted.
6. Viewers are never sent to a file that isn't there, unless someone else removes it or damages the state.
7. Every break is marked for the player, and every switch has a reason in the log. A restart with
   another address for an encoder isn't known to be a switch.
8. The lists keep growing, whatever happens to standard error, unless it's a terminal that stops the
   worker for writing, as with `stty tostop`.
9. A list left over from more than a minute ago never opens the broadcast, unless this run has seen it
   gain a segment, however long ago, or seem to, as behind two caches.
10. Viewers lose none of the match because the worker was paused, if its encoder lists it for long
    enough to be fetched, unless an ordered card covered it (rule 12). If the next segment has left the
    lists, they get a card and then the oldest that hasn't. This is about the whole lists, since the
    short ones may move on between two reads. After a card, a failed fetch can still cost what a pause
    had put off, and so can waiting out a stall, a lost list or a fetch that hangs.
11. Once an order is saved, and while it stands, viewers get at most one more segment that it rules out.
12. After an ordered card, viewers never get footage that its encoder had listed before that order was
    replaced. Nor, if footage had been shown, do they get a segment that ends within the time under
    the card, however late it's listed. That's as long as from when the last footage went out until
    the order was replaced, and runs on from that footage's end.
13. Neither `order` nor `status` holds up the worker, or keeps one from starting.
14. Neither the short lists nor the window changes the whole lists, the segments' files or the log.
15. A short list stays short, however long the broadcast runs: without its oldest segment, it would
    play for less than the window.
16. A short list only gains segments at its end and loses them from its start, even through a crash or
    a change of window. A segment has the same number, and the same count of breaks before it, as in
    the whole list.
17. A worker never changes a broadcast other than its own, which is the one in the folder that it
    opened. README.md gives the two limits.
18. Within a run, an encoder that stamped ahead can be switched to once it's seen to list a new segment
    that isn't from the future, however late that's listed, and not before. Footage that it was seen to
    list before isn't new.

## Other rules
- Two stamps within 50 ms are the same moment, so neighboring segments can overlap, or leave out, up
  to 50 ms.
- A stretch of the match is known only by its `EXT-X-PROGRAM-DATE-TIME`, and that's how rule 4 is
  meant. Old footage that's stamped with a new time can be shown again, and so can a file that's
  overwritten while its list still gives that name the old time.
- An encoder may seem up to 5 s ahead of this machine, and its delay hides more. A switch to one
  whose clock is fast repeats that much of the match, and so does one from an encoder whose clock is
  slow, by any amount.
- Only the operator ends a broadcast, since an encoder also ends its list when it's restarted.
- A `--patience` of over a segment raises rule 5's limit, and can let players run dry. It's waited out
  even if it outlasts a short list on the other encoder, so that a stall costs a card.
- A file with no stated length is trusted, so one that's cut off between two packets is published short.
- An encoder is unusable if its stamps have no time zone, or its files' addresses change between reads.
  Segments after a break are ignored until one has a stamp.
- A broadcast starts at the newest segment, even after a pause, and on the primary unless that's down
  or well behind. A list that has already ended isn't started from. If neither encoder has anything,
  it starts with the card.
- Until footage has been shown, an encoder whose newest segment ended over 60 s ago by this machine's
  clock "lists only old footage", unless this run has seen it list a later segment than it did before.
  The first footage that a run finds never counts as later, even after an empty or lost list.
- Under `auto`, the worker stays with the encoder on air while it works, and doesn't go back to the
  primary.
- A skip, a bad file, an overlong segment or an ended list brings a switch as soon as the other
  encoder has the matching segment. A stall or a lost list waits until the segment is overdue. But if
  the list that's read again after a fetch is lost, that counts as a bad file.
- A segment is overdue when the list is a segment plus the patience behind real time. Small delays
  add up. Unless it's ordered, or a pause has cost that segment, the card goes out only then. It's
  repeated at the pace of real time.
- Before an overdue segment brings a switch or the card, both encoders are polled once more, and have
  200 ms to answer.
- Time for which the worker is paused counts toward no limit on an encoder, so it also puts off a
  switch by that long. A pause is any 100 ms or more in which the worker didn't run, and its first
  50 ms are counted. A request that fails across one is made again, in the time that it has left.
  So is a save that fails across one of 10 s or more.
  No cards are owed for a pause. A disk that blocks the worker counts as one too, unless it's in
  writing a card, and for less time than the card plays.
- A pause has cost a segment if viewers have a segment or more of it to catch up on, and a list now
  starts after that one. The card then goes out once the encoder on air has answered, and the other
  has too or has had half a segment, unless its list was lost. It's logged as "the next segment left
  the lists while the worker was paused". A lost list on air is still waited for until it's overdue.
- A stall on air isn't waited out after a pause of a segment plus the patience, if the other encoder's
  list would move past the segment meanwhile.
- After that card, footage comes back with the oldest in either list, unless the cards have run for
  longer than the pause. If that can't be fetched, the next is tried, and from the fifth failure on
  ever more are passed over. One that has left its list is passed over in the other encoder's too. If
  a fetch runs out of time, that encoder comes back with its newest.
- While the other encoder lacks the segment, a failed fetch is tried again after each poll, so one
  that hangs can put off the switch by one more fetch.
- If the other encoder has no matching boundary, a card goes between the two.
- After any other card, footage comes back where the cards end, but at most twice (a segment plus the
  patience) behind the encoder's newest, plus the time that this run has spent paused. If the encoder
  hasn't got that far, or that file can't be fetched, it comes back with its newest. But after a pause,
  the oldest in a list gives way to the next, as above.
- `--card-length` can't be over a segment plus the patience. The patience also has to cover any time
  by which the encoders' segments run over `--segment`, or they count as late.
- Cards that are owed go out before footage comes back, until they've taken a segment to write.
- If one quality lacks a segment or its file, that encoder lacks it in all.
- A list, or a segment's files, have to arrive within a segment or the patience, whichever is longer.
  Files have to be on their list's host, and redirects aren't followed.
- A list of over 32 MiB is lost, and a file of over 256 MiB can't be fetched. The reason is "it's too
  large", and the rest isn't read. Lists within the limit still cost memory: two ordinary ones of
  32 MiB take about 700 MB, and two hostile ones over 2 GB. Each further quality adds to that.
- A request that runs out of time, at any stage, is logged as "it took too long".
- If a fetch is still running when its segment is overdue, the other encoder's is started beside it.
  That's used if the first fails, or takes longer than its segment plays, less 200 ms to write it.
  Any fetch is given up 200 ms before rule 5's limit, to leave time to write the card.
- A file has to be whole MPEG-TS packets, and still be listed for the same stretch after it's fetched.
  Lists that use encryption, byte ranges or fragmented MP4 are treated as lost.
- An encoder isn't switched to once the last entry of any of its lists has been from over 5 s in this
  machine's future. That lasts until the list is seen to end with a new segment that isn't, with no
  pause, lost list or empty list since the poll before. A restart of the worker forgets it.
- For that, a segment isn't new if this run has seen it with the same number and stamp, or if both are
  lower than in the poll before. With a stamp that's been seen under another number, it's new only if
  it was added to the list before, and that ended with another stamp. So an encoder that restarts its
  numbering may need a second segment. The worker remembers the last 100 entries of each list that it
  reads, and starts over at 100,000.
- Where a list's stamps go back, every entry that runs past the start of a later one counts as not
  listed. A later one that's too long to go out isn't trusted in this way. Nor are those that were
  stamped behind, if the list's last entry isn't from the future, and with the lengths in between
  bears out the earlier one.
- Once an encoder's clock is put right, the segments that this run saw it list from over 5 s in the
  future count as not listed too.
- A list's first segment counts as marked if its `EXT-X-DISCONTINUITY-SEQUENCE` isn't 0, since the
  break may have come just before it.
- Every card is marked as a break, but a run of cards is one line in the log. Cards have no time stamp.
- Standard error also says when an encoder's list is lost or back, even if it isn't on air.
- Up to 1,000 lines wait for standard error. Past that the oldest are dropped, as is a line whose write
  fails, and the next write says how many. The worker doesn't exit until the rest are written.
- If an encoder uses https, only the exit code tells of a panic or of running out of memory. Stet's
  runtime would write its report, and its TLS warnings, in a way that breaks rule 8.
- Nothing is ever removed from the whole lists or the folder, so the disk has to hold the whole
  broadcast.
- The lists, whole and short, are replaced one by one, so one may be a segment ahead for an instant,
  or after a crash until the next start.
- A broadcast's qualities and segment length can't change, and one that has ended can't be resumed.

### Short lists
- The window is measured by the lengths that are listed. Its default of ten segments, and its least of
  three, go by `--segment`. So short cards or short segments make for more lines.
- A shorter window cuts the lists as soon as the worker starts. With a longer one they keep their first
  segment until they've grown to it, since a player can't be given back a segment that has left.
- A run with no `--window` has the default, whatever the run before it had.
- A break stays marked for as long as the segment after it is listed, even if that's the first.
  `EXT-X-DISCONTINUITY-SEQUENCE` counts the marks that have left.
- A state counts as damaged if it lacks something that a short list has, would give one a segment back,
  or would cut them to under three segments. A short list with no sequence number is just replaced.
- If `end` finds a broadcast from before there were short lists, they get the default window. That
  goes for one that has already ended too, which `run` still refuses.

### Orders and status
- The worker looks for a new order every 100 ms, and before each fetch. A fetch that's under way is
  given up for `card`, but is finished for any other order.
- An ordered card goes out at once, unless a card is on air already. Then it waits its turn, and the
  log gains no line. Real time counts from the last segment, so short cards may start with several.
  Orders for the card that are given before one goes out share it.
- What an ordered card covered ends, for each encoder, with the first list that's asked for after the
  worker has read the replacement. So a segment that's listed in that instant is covered too. It takes
  in all that the encoder was seen to list before, in any quality, and goes by the stamps. A list that
  comes before all of that is taken to be by a clock that was put back, and the rest is forgotten.
- The time under the card goes by this machine's clock. It ends with the first order after `card`, and
  later ones don't add to it. If the order was deleted, or replaced by an older program, it ends when
  a worker finds that. A segment that ends within 50 ms of it is covered too.
- A list that has no footage, or ends with some from over 5 s in the future, doesn't count as that list.
  Entries that a list has gone back on are covered if their time had come.
- Footage stays covered after the card has gone, and through restarts. A switch that would need it
  brings a card, and the reason is "backup has footage that the card covered", or primary.
- After an ordered card, `auto` joins whichever encoder first has new footage, which may not be the one
  that was on air before.
- A running worker says once on standard error that it can't read the order. Deleting the order is the
  same as `auto`.
- Replacing a damaged order puts out no card, even if that was a `card` that no worker had read.
- `status` gives each encoder as of its latest poll. Time to be "stalled" runs from the run's first
  poll at the earliest, and leaves out pauses. Footage that a list loses and gets back isn't new.
- The worker renews its news of the encoders four times a segment, so they can be `unknown` up to a
  quarter of a segment early in a pause. They also are if it can't write that news.
