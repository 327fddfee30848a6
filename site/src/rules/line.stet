// The flying line. Each length in the air is a cord with a bead at its far end, and a bead feels
// only the two lengths beside it. That's why the line sags, and why a tug arrives late.
import ./air { Air }
import ./bead { Bead }
import ./cord { Cord, Pull }
import ./vector { Vector }

// The count of lengths mustn't rest on a check at run time, such as that the reel isn't empty.
must only panic explicitly

pub const total_lengths = 40

// With less than this in the air, the kite would be on top of the flyer.
pub const fewest_in_air = 10

pub type Lengths = Int where fewest_in_air <= it <= total_lengths

// The line is heavy and springy, so that a tug is slow enough to watch: 70 m a second.
const one_length = Cord { length: 1.0, stiffness: 650.0, damping: 2.7 }
const length_mass = 0.133
const length_drag = 0.021

// Line goes in and out by a notch at a time.
pub const notches_per_length = 150

// `pull` is what the length does to its nearer end.
pub data Length { far_end: Bead, pull: Pull = Pull {} }

// `in_air` runs from the hand to the bridle's knot. Its first length may be partly wound in, by
// `wound_notches`, and counts as in the air until all of it is on the reel.
pub type Line { pub readonly on_reel: Int, pub readonly in_air: List<Length>, wound_notches: Int }
  claim @on_reel + @in_air.size == total_lengths
  claim @on_reel >= 0 and @in_air.size >= fewest_in_air
  claim 0 <= @wound_notches < notches_per_length

// A straight line from the hand, where `step` is the span of each length.
pub fn Line.new(lengths: Lengths, hand: Vector, step: Vector) -> Line {
  claim result.in_air.size == lengths

  in_air = List.filled_by(lengths, i => {
    Length { far_end: Bead { position: hand + step * F64(i + 1) } }
  })

  Line { on_reel: total_lengths - lengths, in_air, wound_notches: 0 }
}

pub fn Line.knot(self) -> Bead { @in_air[@in_air.size - 1].far_end }
pub fn Line.pull_at_hand(self) -> Pull { @in_air[0].pull }
pub fn Line.pull_at_kite(self) -> Pull { @in_air[@in_air.size - 1].pull }

pub fn Line.notches_in_air(self) -> Int { @in_air.size * notches_per_length - @wound_notches }

// Takes in one notch.
pub fn Line.wind_in(edit self) {
  proved require @in_air.size > fewest_in_air

  @wound_notches += 1
  if @wound_notches == notches_per_length {
    _ = @in_air.remove(0)
    @on_reel += 1
    @wound_notches = 0
  }
}

// Gives out one notch.
pub fn Line.let_out(edit self, hand: Bead) {
  proved require @notches_in_air() < total_lengths * notches_per_length

  if @wound_notches > 0 {
    @wound_notches -= 1
    return
  }

  // A new length starts at the hand, already moving with the line that draws it out.
  far_end = Bead { position: hand.position, velocity: @in_air[0].far_end.velocity }
  @in_air.insert(0, Length { far_end, pull: @pull_at_hand() })
  @on_reel -= 1
  @wound_notches = notches_per_length - 1
}

// The part of the first length that's off the reel. A shorter cord is stiffer, up to what a tick
// can follow.
fn Line.first_cord(self) -> Cord {
  share = 1.0 - F64(@wound_notches) / F64(notches_per_length)
  Cord {
    ..one_length,
    length: one_length.length * share,
    stiffness: one_length.stiffness / max(share, 0.15),
  }
}

// Moves on by one tick, held by `hand` at one end and pulled by the bridle at the other.
pub fn Line.advance(edit self, hand: Bead, from_bridle: Vector, air: Air) {
  claim @on_reel == old @on_reel and @notches_in_air() == old @notches_in_air()

  // A length's pull comes only from where its own two ends were, so only the first feels the hand.
  spec before = old @in_air
  claim identical(@in_air[0].pull, (old self).first_cord().pull(hand, before[0].far_end))
  claim every i in 1..@in_air.size {
    identical(@in_air[i].pull, one_length.pull(before[i - 1].far_end, before[i].far_end))
  }

  // A bead is moved only by the air and what's tied to it.
  claim every i in 0..@in_air.size {
    identical(@in_air[i].far_end, bead_after_tick(before[i].far_end, @in_air, i, from_bridle, air))
  }

  @in_air[0].pull = @first_cord().pull(hand, @in_air[0].far_end)
  for i in 1..@in_air.size {
    @in_air[i].pull = one_length.pull(@in_air[i - 1].far_end, @in_air[i].far_end)
  }

  for i in 0..@in_air.size {
    outward = if i + 1 < @in_air.size { @in_air[i + 1].pull.force } else { from_bridle }
    edit length = @in_air[i]
    drag = length.far_end.drag_in(air.wind_at(length.far_end.position), length_drag)
    length.far_end.advance(outward - length.pull.force + drag, length_mass)
  }
}

// The far end of length `i`, once the pulls in `lengths` have acted on it.
spec fn bead_after_tick(
  before: Bead,
  lengths: [Length],
  i: Int,
  from_bridle: Vector,
  air: Air,
) -> Bead {
  require 0 <= i < lengths.size

  outward = if i == lengths.size - 1 { from_bridle } else { lengths[i + 1].pull.force }
  drag = before.drag_in(air.wind_at(before.position), length_drag)
  var bead = before
  bead.advance(outward - lengths[i].pull.force + drag, length_mass)
  bead
}

spec fn Line.after_tick(self, hand: Bead, from_bridle: Vector, air: Air) -> Line {
  var line = self
  line.advance(hand, from_bridle, air)
  line
}

// No tug can outrun the line. Take two lines that are alike from some bead to the kite. A tick
// later they're still alike from the next bead on, whatever their hands did.
pub proof fn a_tug_crosses_one_length_a_tick(
  alone: Line,
  tugged: Line,
  from: Size,
  still_hand: Bead,
  tugging_hand: Bead,
  from_bridle: Vector,
  air: Air,
) {
  require are_alike_from(from, alone, tugged)
  claim are_alike_from(
    from + 1,
    alone.after_tick(still_hand, from_bridle, air),
    tugged.after_tick(tugging_hand, from_bridle, air),
  )
}

spec fn are_alike_from(from: Int, one: Line, other: Line) -> Bool {
  one.in_air.size == other.in_air.size and every i in 0..one.in_air.size {
    i < from or identical(one.in_air[i].far_end, other.in_air[i].far_end)
  }
}
