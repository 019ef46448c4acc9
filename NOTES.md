# Notes

## Open questions
- **How close is a matching boundary?** Encoders round their time stamps, so two stamps within 50 ms
  are taken as the same moment. Neighboring segments can therefore overlap, or leave out, up to 50 ms.
- **What tells one stretch of the match from another?** Only its `EXT-X-PROGRAM-DATE-TIME`, since
  numbers and file names start over. The pictures aren't compared, so an encoder that stamps old
  footage with a new time can get it shown again.
- **When is the broadcast over?** The spec doesn't say. An encoder also ends its list when it's
  restarted, and a published end can't be taken back, so only the operator ends a broadcast.

## Rules that must always hold
1. A segment that viewers have been given never changes or goes away, even after a crash.
2. Sequence numbers rise by exactly one.
3. All qualities switch at the same moment.
4. Viewers never see a stretch of the match twice, even when an encoder restarts its numbering.
5. The list keeps growing: from the other encoder at a matching boundary, or else with the card.
6. Viewers are never sent to a file that isn't there.
7. Every break is marked for the player, and every switch has its reason in the log.
