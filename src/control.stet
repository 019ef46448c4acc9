// The order that stands, and what the worker has done about ordered cards.
import ./orders { Order }

// This is saved with each entry, so a crash can't part an ordered card from the record of it.
pub data Cover {
  shown_for: Moment? = none,  // the latest order for which a card has gone out
}

pub data Control { order: Order = Order {}, cover: Cover = Cover {} }

pub fn Control.resume(cover: Cover, order: Order) -> Control {
  var control = Control { order: Order { card_ordered_at: cover.shown_for }, cover }
  _ = control.take_order(order)
  control
}

// Returns whether it's a new one.
pub fn Control.take_order(edit self, found: Order) -> Bool {
  // An order that replaces a damaged one doesn't know of the cards before it.
  order = Order { ..found, card_ordered_at: found.card_ordered_at else @order.card_ordered_at }
  if order == @order { return false }

  @order = order
  true
}

pub fn Control.wants_card(self) -> Bool {
  @order.choice is :card or @order.card_ordered_at != @cover.shown_for
}

pub fn Control.note_card(edit self) { @cover.shown_for = @order.card_ordered_at }
