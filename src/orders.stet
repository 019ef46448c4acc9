// What the operator has ordered, and how that's saved.
import bytes { Bytes }
import crc
import ./timeline { Encoder }

pub type Choice = primary | backup | card | auto

pub fn Choice.allows(self, encoder: Encoder) -> Bool {
  match self {
    :primary => encoder is :primary
    :backup => encoder is :backup
    :card => false
    :auto => true
  }
}

pub data Order {
  choice: Choice = :auto,

  // When the card was last ordered. Later orders keep this, so that a worker can't miss that one.
  // It only tells one such order from another, which a count couldn't do after damage.
  card_ordered_at: Moment? = none,

  // When the first order since then was given, since a worker may read it much later.
  card_replaced_at: Moment? = none,
}

pub Order is Bytes { is_saved = true }

pub fn Order.replaced_by(self, choice: Choice, now: Moment) -> Order {
  if choice is :card { return Order { choice, card_ordered_at: now } }
  Order { ..self, choice, card_replaced_at: @card_replaced_at else now }
}

// There's nothing else to check an order against, so it's saved with a checksum.
pub fn Order.encode(self) -> List<u8> {
  body = bytes.encode(self)
  concat([crc.crc32(0, body).be_bytes(), body])
}

// Returns none if the order is damaged.
pub fn Order.decode(saved: [u8]) -> Order? {
  checksum = try saved.be32(0)
  if crc.crc32(0, saved[4..]) != checksum { return none }
  bytes.try_decode<Order>(saved[4..])
}
