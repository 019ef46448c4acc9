import codec
import ./samples { at }

test "an order is read back, and any damaged byte or lost end is noticed" (
  order: Order,
  position: u8,
  new_byte: u8,
) {
  saved = order.encode()
  expect Order.decode(saved) == order

  at = Int(position) % saved.size
  var damaged = copy saved
  damaged[at] = new_byte
  expect damaged == saved or Order.decode(damaged) is none
  expect Order.decode(saved[..at]) is none
}

test "an order from before the card's replacement was timed is still read, and replaced" {
  saved = codec.from_hex("83bc7de38205c825d51efaf685eb916406c078d1") else panic("it's hex")
  order = Order.decode(saved) else panic("it isn't damaged")
  expect order.choice is :card and order.card_replaced_at is none
  expect order.replaced_by(:auto, at(0)).replaced_by(:backup, at(5000))
    == Order { ..order, choice: :backup, card_replaced_at: at(0) }
}
