// What an ordered card keeps off the air: the footage that each encoder had listed, and from both
// the footage that was over by the time that the order was replaced.
import bytes { Bytes }
import ./timeline { Encoder, Stretch, tolerance }

// This is saved with each entry, so a crash can't part an ordered card from the record of it.
pub data Cover {
  shown_for: Moment? = none,  // the latest order for which a card has gone out
  primary: Extent = Extent {},
  backup: Extent = Extent {},
  by_time: ByTime = :nothing,
}

pub Cover is Bytes { by_time as "elapsed" }

// How far the match went on under the card, whatever the encoders had listed. It's `counting` from
// an order for the card until that's replaced.
pub type ByTime = nothing | counting | over_by(Moment)

pub ByTime is Bytes { over_by as "until" }

// Each encoder has its own delay, so one may still offer covered footage after the other is back on
// air.
pub data Extent {
  listed: Stretch? = none,  // takes in all that it's been seen to list
  covered: Covered = :nothing,
}

// It's `everything` from an order for the card until the first list after that's replaced.
pub type Covered = nothing | everything | until(Moment)

pub fn Cover.extent(self, encoder: Encoder) -> edit Extent {
  if encoder is :primary { @primary } else { @backup }
}

pub fn Cover.hides(self, encoder: Encoder, stretch: Stretch) -> Bool {
  @was_listed(encoder, stretch) or @was_over(stretch)
}

// Whether the encoder had listed any of this stretch.
fn Cover.was_listed(self, encoder: Encoder, stretch: Stretch) -> Bool {
  match @extent(encoder).covered {
    :nothing => false
    :everything => true
    :until(edge) => not stretch.is_after(edge)
  }
}

// Whether all of this stretch was over. The segment that was being made may still go out.
pub fn Cover.was_over(self, stretch: Stretch) -> Bool {
  match @by_time {
    :nothing => false
    :counting => true
    :over_by(edge) => stretch.end - edge <= tolerance
  }
}

// Moves a moment on to the end of what the encoder had listed, if that's known and later.
pub fn Cover.past_listed(self, encoder: Encoder, moment: Moment) -> Moment {
  if @extent(encoder).covered is :until(edge) { max(moment, edge) } else { moment }
}
