// What stays the same for a whole broadcast: its qualities, and how long a segment may be.

// This names a folder and is part of an address, so it's kept plain.
pub type Name = Text where not it.is_empty() and it.bytes.all(byte => is_name_byte(byte))

pub type Positive = Int where it > 0

pub data Quality {
  name: Name,
  bandwidth: Positive,  // peak bits per second
  resolution: (Positive, Positive)?,
}

pub data Ladder {
  qualities: List<Quality>,
  target_seconds: Positive,  // the lists' EXT-X-TARGETDURATION
}

fn is_name_byte(byte: u8) -> Bool { byte is 'a'..='z' | 'A'..='Z' | '0'..='9' | '-' | '_' }

fn parse_positive(digits: Str) -> Positive? { Positive.of(try digits.parse_digits(10)) }

// Reads NAME:BANDWIDTH or NAME:BANDWIDTH:WIDTHxHEIGHT.
pub fn Quality.parse(text: Str) -> Quality? {
  (name, some(rest)) = text.cut(':') else return none
  (bandwidth, size) = rest.cut(':')
  var resolution: (Positive, Positive)? = none
  if size is some(given) {
    (width, some(height)) = given.cut('x') else return none
    resolution = (try parse_positive(width), try parse_positive(height))
  }

  Quality { name: try Name.of(name), bandwidth: try parse_positive(bandwidth), resolution }
}

pub fn Ladder.target(self) -> Duration { Duration.from_seconds(@target_seconds) }

// HLS lets a segment run over the target as long as it rounds to it.
pub fn Ladder.allows(self, length: Duration) -> Bool { length < @target() + 500ms }
