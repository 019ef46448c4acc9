import ./cover { Extent }
import ./samples { at, stretch }

test "a card that stood when an older program stopped covers up to its replacement" {
  everything = Extent { covered: :everything }
  saved = Cover { shown_for: at(9000), primary: everything, backup: everything }
  order = Order {}.replaced_by(:card, at(9000)).replaced_by(:auto, at(39_000))

  var control = Control.resume(saved, order)
  control.stop_counting(Aired { end: at(8000), went_out_at: at(8100) }, at(60_000))
  expect control.cover.was_over(stretch(36_900, 38_900))
  expect not control.cover.was_over(stretch(37_000, 39_000))
}

test "the time under the card is settled once, so a clock that's set back doesn't add to it" {
  var control = Control.resume(Cover {}, Order { card_ordered_at: at(9000) })
  control.stop_counting(Aired { end: at(8000), went_out_at: at(8000) }, at(20_000))
  control.stop_counting(Aired { end: at(22_000), went_out_at: at(-3_600_000) }, at(-3_590_000))
  expect control.cover.by_time == :over_by(at(20_000))
}
