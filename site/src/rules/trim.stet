// The three things about the kite that the flyer can change.

pub const longest_slide = 20
pub const deepest_bow = 50
pub const longest_tail = 16

// Centimeters from the bridle's middle mark, where more is toward the tail.
pub type Knot = Int where -longest_slide <= it <= longest_slide

// Centimeters by which the tips of the cross spar are drawn back.
pub type Bow = Int where 0 <= it <= deepest_bow

pub type Ribbons = Int where 0 <= it <= longest_tail

pub data Trim { knot: Knot = 0, bow: Bow = 5, tail: Ribbons = 5 }

pub fn Trim.bow_share(self) -> F64 { F64(@bow) / F64(deepest_bow) }
