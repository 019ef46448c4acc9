// The order that stands, and what the worker has done about ordered cards.
import ./cover { Cover }
import ./orders { Order }
import ./timeline { Aired, Encoder, Stretch }

pub data Control { order: Order = Order {}, cover: Cover = Cover {} }

pub fn Control.resume(cover: Cover, order: Order) -> Control {
  var control = Control { order: Order { card_ordered_at: cover.shown_for }, cover }

  // A state from before the time was counted shows only like this that its card still stood.
  if cover.by_time is :nothing
      and cover.primary.covered is :everything
      and cover.backup.covered is :everything {
    control.cover.by_time = :counting
  }

  _ = control.take_order(order)
  control
}

// Returns whether it's a new one.
pub fn Control.take_order(edit self, found: Order) -> Bool {
  claim @order.choice == found.choice and @cover.shown_for == old @cover.shown_for
  claim @order.card_ordered_at == (found.card_ordered_at else old @order.card_ordered_at)

  // An order for the card covers everything, even one that has already been replaced. No other
  // order changes what's covered.
  claim if @order.card_ordered_at != old @order.card_ordered_at
      or (found.choice is :card and old @order.choice is not :card) {
    @cover.primary.covered is :everything
      and @cover.backup.covered is :everything
      and @cover.by_time is :counting
  } else {
    @cover == old @cover
  }

  // An order that replaces a damaged one doesn't know of the cards before it.
  order = Order { ..found, card_ordered_at: found.card_ordered_at else @order.card_ordered_at }
  if order == @order { return false }

  if order.card_ordered_at != @order.card_ordered_at
      or (order.choice is :card and @order.choice is not :card) {
    (@cover.primary.covered, @cover.backup.covered) = (:everything, :everything)
    @cover.by_time = :counting
  }

  @order = order
  true
}

pub fn Control.wants_card(self) -> Bool {
  @order.choice is :card or @order.card_ordered_at != @cover.shown_for
}

pub fn Control.note_card(edit self) { @cover.shown_for = @order.card_ordered_at }

// Settles how far the match went on under the card, once its order has been replaced. An order that
// was deleted doesn't say when, so that counts as now.
pub fn Control.stop_counting(edit self, latest_footage: Aired?, now: Moment) {
  claim self == Control { ..old self, cover: Cover { ..old @cover, by_time: @cover.by_time } }

  // The cover runs on from the footage for as long as it was from its going out to the replacement.
  claim if old @cover.by_time is not :counting or @order.choice is :card {
    @cover.by_time == old @cover.by_time
  } else if latest_footage is some(aired) {
    @cover.by_time == :over_by(aired.end + ((@order.card_replaced_at else now) - aired.went_out_at))
  } else {
    @cover.by_time is :nothing
  }

  if @cover.by_time is not :counting or @order.choice is :card { return }

  @cover.by_time = match latest_footage {
    some(aired) => :over_by(aired.end + ((@order.card_replaced_at else now) - aired.went_out_at))
    none => :nothing
  }
}

// Notes what an encoder's lists take in, and which order stood when they were asked for. Only lists
// that were asked for after the card's order was replaced are sure to have all that it covered.
pub fn Control.note_lists(edit self, encoder: Encoder, span: Stretch, asked_under: Order) {
  claim @order == old @order and @cover.shown_for == old @cover.shown_for
  claim @cover.by_time == old @cover.by_time
  claim @cover.extent(encoder.other()) == (old self).cover.extent(encoder.other())

  // Nothing that was listed is forgotten, unless these lists come before all of it.
  claim @cover.extent(encoder).listed is some(all) and all.end >= span.end
  claim if (old self).cover.extent(encoder).listed is some(seen) and span.end > seen.start {
    @cover.extent(encoder).listed is some(all) and all.end == max(seen.end, span.end)
  }

  // The cover is lifted by just the first such lists, and only past all that has been listed.
  claim if (old self).cover.extent(encoder).covered is :everything
      and @order.choice is not :card
      and asked_under.choice is not :card
      and asked_under.card_ordered_at == @order.card_ordered_at {
    @cover.extent(encoder).covered is :until(edge) and @cover.extent(encoder).listed?.end == edge
  } else {
    @cover.extent(encoder).covered == (old self).cover.extent(encoder).covered
  }

  is_replaced = @order.choice is not :card
    and asked_under.choice is not :card
    and asked_under.card_ordered_at == @order.card_ordered_at

  // A list may shrink, as when its encoder restarts, and get the same footage back. But one that's
  // earlier than all the others is by a clock that was put back, which their stamps would shut out.
  edit extent = @cover.extent(encoder)
  all = if extent.listed is some(seen) and span.end > seen.start {
    Stretch { start: min(seen.start, span.start), end: max(seen.end, span.end) }
  } else {
    span
  }

  extent.listed = all
  if is_replaced and extent.covered is :everything { extent.covered = :until(all.end) }
}
