import ./samples { at, footage }
import ./timeline { Timeline }

test "each switch has a line, with its time, its segment and its reason" {
  var published = Timeline.new()
  expect published.add(footage(:primary, 7, 0, 2000), "primary is live", at(2100))
  expect published.add(footage(:primary, 8, 2000, 4000), "unused", at(4100))
  expect published.add(footage(:backup, 3, 4000, 6000), "primary stalled", at(8100))
  expect published.add(:card(2s), "both stalled", at(12_100))
  expect published.add(:card(2s), "unused", at(14_100))
  expect whole(published.entries) == """
    2027-03-01T09:00:02.100Z segment 0: start -> primary: primary is live
    2027-03-01T09:00:08.100Z segment 2: primary -> backup: primary stalled
    2027-03-01T09:00:12.100Z segment 3: backup -> card: both stalled

    """
}
