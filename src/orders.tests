test "an order is read back, and any damaged byte or lost end is noticed" (
  order: Order,
  position: u8,
  new_byte: u8,
) {
  saved = order.encode()
  expect Order.decode(saved) == order

  at = Int(position) % saved.size
  var damaged = copy saved
  damaged[at] = new_byte
  expect damaged == saved or Order.decode(damaged) is none
  expect Order.decode(saved[..at]) is none
}
