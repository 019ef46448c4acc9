# Notes

## Rules that must always hold
README.md's known limits are the only exceptions.

1. The program never changes or removes a segment that viewers have been given, even after a crash, and
   never sends them to a file that isn't there. A segment leaves the short lists in time, but stays in
   the folder and the whole lists.
2. Sequence numbers rise by exactly one, and all qualities switch at the same moment.
3. Viewers never see a stretch of the match twice, even when an encoder restarts its numbering. A
   stretch is known only by its stamps, and two stamps within 50 ms are the same moment.
4. Every break is marked for the player, and every switch has a reason in the log.
5. The lists keep growing, from the other encoder at a matching boundary or else with the card. Whatever
   the encoders or standard error do, they stand still for at most a segment, plus the patience, plus
   the longer of the two. That's three segments by default, not counting time for which the worker is paused.
6. Footage that ended over a minute ago never opens the broadcast, unless this run has seen its encoder
   list a later segment than it did before. The first footage that a run finds never counts as later.
7. Within a run, an encoder whose last entry in any list was from over 5 s in the future can be switched
   to once it's seen to list a new segment that isn't, however late that's listed, and not before.
8. Viewers of the whole lists lose none of the match because the worker was paused, if an encoder lists
   it for long enough to be fetched and no ordered card covered it. If the next segment has left the
   lists, they get a card and then the oldest that hasn't. Waiting out a stall, a lost list or a fetch
   that hangs can still cost what a pause had put off.
9. Once an order is saved, and while it stands, viewers get at most one more segment that it rules out.
10. After an ordered card, viewers never get footage that its encoder had listed before that order was
    replaced. Nor, if footage had been shown, do they get a segment that ends within the time under
    the card, however late it's listed. That's as long as from when the last footage went out until
    the order was replaced, and runs on from that footage's end. Both outlast a restart.
11. Neither `order` nor `status` holds up the worker, or keeps one from starting.
12. A short list stays short: without its oldest segment, it would play for less than the window. It
    only gains segments at its end and loses them from its start, even through a crash or a change of
    window. A segment has the same number there, and the same count of breaks before it, as in the whole list.
13. A worker never changes a broadcast other than the one in the folder that it opened. If that's no
    longer at `--out`, it exits by its next segment.

## Other rules

### Starting and ending
- A broadcast starts at the newest segment, even after a pause, and on the primary unless that's down
  or well behind. A list that has already ended isn't started from. If neither encoder has anything,
  it starts with the card.
- Only the operator ends a broadcast, since an encoder also ends its list when it's restarted. One that
  has ended can't be resumed, and its qualities and segment length can never change.
- `--card-length` can't be over a segment plus the patience. The patience also has to cover any time
  by which the encoders' segments run over `--segment`. One of over a segment can let players run dry.
- The lists are replaced one by one, so one may be a segment ahead for an instant, or after a crash
  until the next start.

### Switches and cards
- Under `auto`, the worker stays with the encoder on air while it works, and doesn't go back to the primary.
- A skip, a bad file, an overlong segment or an ended list brings a switch as soon as the other encoder
  has the matching segment. If it has no matching boundary, a card goes between the two.
- A stall or a lost list waits until the segment is overdue, which is when the list is a segment plus
  the patience behind real time. Small delays add up. Both encoders are then polled once more, and
  have 200 ms to answer.
- Cards are repeated at the pace of real time, and have no time stamp. Each is marked as a break, but a
  run of them is one line in the log. Those that are owed go out before footage comes back, until
  they've taken a segment to write.
- Footage comes back where the cards end, but at most twice (a segment plus the patience) behind the
  encoder's newest, plus the time that this run has spent paused. If the encoder hasn't got that far,
  or that file can't be fetched, it comes back with its newest.

### Lists and files
- If one quality lacks a segment or its file, that encoder lacks it in all.
- A list, or a segment's files, have to arrive within a segment or the patience, whichever is longer.
  Otherwise the reason is "it took too long". Over the size limits it's "it's too large", and the rest
  isn't read.
- A file has to be on its list's host, and still be listed for the same stretch after it's fetched.
  Redirects aren't followed. Lists that use encryption, byte ranges or fragmented MP4 count as lost.
- While the other encoder lacks the segment, a failed fetch is tried again after each poll, so one
  that hangs can put off the switch by one more fetch.
- If a fetch is still running when its segment is overdue, the other encoder's is started beside it.
  That's used if the first fails, or takes longer than its segment plays, less 200 ms to write it.
  Any fetch is given up 200 ms before rule 5's limit, to leave time to write the card.
- A list's first segment counts as marked if its `EXT-X-DISCONTINUITY-SEQUENCE` isn't 0, since the
  break may have come just before it.

### Clocks and stamps
- For rule 7, there must have been no pause, lost list or empty list since the poll before. A segment
  isn't new if this run has seen it with the same number and stamp, or if both are lower than in the
  poll before. With a stamp that's been seen under another number, it's new only if it was added to
  the list before, and that ended with another stamp. So an encoder that restarts its numbering may
  need a second segment. The worker remembers the last 100 entries of each list that it reads, and
  starts over at 100,000.
- Once an encoder's clock is put right, the segments that this run saw it list from over 5 s in the
  future count as not listed.
- Where a list's stamps go back, an entry that runs past the start of a later one is left out. A later
  one that's too long to go out isn't trusted in this way. Nor are those that were stamped behind, if
  the list's last entry isn't from the future, and with the lengths in between bears out the earlier one.

### Pauses
- A pause is any 100 ms or more in which the worker didn't run. After its first 50 ms, it counts toward
  no limit on an encoder, and no cards are owed for it. A disk that blocks the worker counts as one
  too, unless it's in writing a card, and for less time than the card plays.
- A request that fails across a pause is made again, in the time that it has left. So is a save that
  fails across one of 10 s or more.
- A pause has cost a segment if viewers have a segment or more of it to catch up on, and a list now
  starts after that one. The card then goes out once the encoder on air has answered, and the other
  has too or has had half a segment, unless its list was lost. It's logged as "the next segment left
  the lists while the worker was paused". A lost list on air is still waited for until it's overdue.
- After that card, footage comes back with the oldest in either list, unless the cards have run for
  longer than the pause. After any card, an oldest segment that a pause put off and that can't be
  fetched gives way to the next, and from the fifth failure on ever more are passed over. One that has
  left its list is passed over in the other encoder's too. If a fetch runs out of time, that encoder
  comes back with its newest.
- A stall on air isn't waited out after a pause of a segment plus the patience, if the other encoder's
  list would move past the segment meanwhile.

### Short lists
- The window is measured by the lengths that are listed, so short cards or short segments make for more
  lines. A run with no `--window` has the default, whatever the run before it had.
- A shorter window cuts the lists as soon as the worker starts, and they grow into a longer one.
- A break stays marked for as long as the segment after it is listed, even if that's the first.
  `EXT-X-DISCONTINUITY-SEQUENCE` counts the marks that have left.
- A state counts as damaged if it lacks something that a short list has, would give one a segment back,
  or would cut them to under three segments. A short list with no sequence number is just replaced.
- `end` ends the short lists with the segments that they have. A broadcast from before there were any
  gains them at its next `run`, or with the default window at an `end`, even if it has already ended.

### Orders
- An order can be given in any folder that exists, even before its broadcast begins, but not after its end.
- The worker looks for a new order every 100 ms, and before each fetch. A fetch that's under way is
  given up for `card`, but is finished for any other order.
- An ordered card goes out at once, unless a card is on air already. Then it waits its turn, and the
  log gains no line. Real time counts from the last segment, so short cards may start with several.
  Orders for the card that are given before one goes out share it.
- What an encoder had listed, for rule 10, ends with the first list that's asked for after the worker has
  read the replacement, unless that has no footage or ends over 5 s in the future. It takes in all that
  the encoder was seen to list before, in any quality, and entries that it went back on if their time
  had come. A list that comes before all of that is taken to be by a clock that was put back, and the
  rest is forgotten.
- The time under the card ends with the first order after `card`. If the order was deleted, or replaced
  by an older program, it ends when a worker finds that.
- A switch that would need covered footage brings a card, with a reason such as "backup has footage
  that the card covered". After an ordered card, `auto` joins whichever encoder first has new footage.
- `run` and `status` refuse a damaged order until a new one is given. That puts out no card, even if
  the damaged one was a `card` that no worker had read. A running worker keeps its last order, and says
  so once. Deleting the order is the same as `auto`.

### Status and standard error
- A worker that's suspended is still `running`.
- `status` gives each encoder as of its latest poll, by its lists alone, even if it's ruled out. Time to
  be "stalled" runs from the run's first poll at the earliest, and leaves out pauses. Footage that a
  list loses and gets back isn't new.
- An encoder is `unknown` if the worker is stopped, hasn't heard from it, or hasn't been able to write
  its news for three segments, as in a pause. It writes that four times a segment.
- Standard error also says when an encoder's list is lost or back, even if it isn't on air.
- When too many lines wait for standard error the oldest are dropped, as is a line whose write fails,
  and the next write says how many. The worker doesn't exit until the rest are written.
