// Why an encoder has no segment to go out, in the words of the log and of `status`.

pub type Trouble =
  | ruled_out
  | unheard
  | no_list(Text)
  | no_file(Text)
  | stalled
  | ended
  | old_footage
  | covered
  | skipped(Duration)
  | too_long(Duration)
  | clock_ahead(Duration)

pub table Trouble.text(self) -> Text {
  :ruled_out         => "is ruled out"
  :unheard           => "hasn't answered yet"
  :no_list(why)      => "has no usable list ({why})"
  :no_file(why)      => "has a file that can't be fetched ({why})"
  :stalled           => "stalled"
  :ended             => "ended its list"
  :old_footage       => "lists only old footage"
  :covered           => "has footage that the card covered"
  :skipped(gap)      => "skipped {gap} past the boundary"
  :too_long(length)  => "has a segment of {length}, which is over the target"
  :clock_ahead(lead) => "lists footage from {lead} in the future"
}

// A switch costs viewers a break, so trouble that often passes is given until the deadline.
pub table Trouble.may_pass(self) -> Bool {
  :unheard or :no_list(_) or :stalled or :old_footage => true
  :no_file(_) or :ended or :skipped(_) or :too_long(_) or :clock_ahead(_) => false
  :ruled_out or :covered                              => false
}
