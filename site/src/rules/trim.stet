// The three things about the kite that the flyer can change.

pub const longest_slide = 20
pub const deepest_bow = 50
pub const longest_tail = 16

// Centimeters from the bridle's middle mark, where more is toward the tail.
pub type Knot = Int where -longest_slide <= it <= longest_slide

// Centimeters by which the tips of the cross spar are drawn back.
pub type Bow = Int where 0 <= it <= deepest_bow

pub type Ribbons = Int where 0 <= it <= longest_tail

pub data Trim { knot: Knot = 0, bow: Bow = 5, tail: Ribbons = 5 }

// Trims to start from. Each differs from the climber's in just one thing.
pub table Preset | label: Str | trim: Trim {
  climber        | "Climber"  | Trim {}
  nodder         | "Nodder"   | Trim { knot: -18 }
  soarer         | "Soarer"   | Trim { knot: 18 }
  dancer         | "Dancer"   | Trim { bow: 42 }
  dragon         | "Dragon"   | Trim { tail: 16 }
  rascal         | "Rascal"   | Trim { tail: 1 }
}

pub fn describe_knot(knot: Knot) -> Text {
  if knot == 0 { return "at the middle mark" }
  "{knot.abs()} cm toward the {if knot < 0 { "nose" } else { "tail" }}"
}

pub fn describe_bow(bow: Bow) -> Text {
  if bow == 0 { "flat" } else { "{bow} cm deep" }
}

pub fn describe_tail(tail: Ribbons) -> Text {
  if tail == 0 { "none" } else { tail.with_noun("ribbon", "ribbons") }
}
