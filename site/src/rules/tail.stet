// The tail is a string of ribbons. Its drag keeps the nose into the wind, and its flutter wags the
// kite.
import math { tau }
import ./air { Air }
import ./bead { Bead, tick }
import ./cord { Cord }
import ./disk { Disk, radius }
import ./trim { Ribbons, longest_tail }
import ./vector { Vector }

// Where the tail is tied, as a point on the disk.
pub const tail_root = Vector { y: -radius }

const one_ribbon = Cord { length: 0.8, stiffness: 350.0, damping: 1.4 }
const ribbon_mass = 0.036
const ribbon_drag = 0.018

// The tail sheds eddies, as a flag does, and they run down it as a wave. These are the wave's speed
// and its strength at the tip of the longest tail, both as shares of the kite's airspeed.
const flutter_speed = 0.42
const flutter_strength = 1.8

// `ribbons` has the far end of each one, from the kite outward.
pub type Tail { pub readonly ribbons: List<Bead> = [], flutter_phase: F64 = 0.0 }

pub fn Tail.new(count: Ribbons, disk: Disk) -> Tail {
  var tail = Tail {}
  tail.trim_to(count, disk)
  tail
}

// Cuts ribbons from the end, or ties more on.
pub fn Tail.trim_to(edit self, count: Ribbons, disk: Disk) {
  claim @ribbons.size == count

  @ribbons.truncate(count)
  while @ribbons.size < count {
    end = @ribbons.last() else disk.bead_at(tail_root)
    @ribbons.push(Bead { ..end, position: end.position - disk.nose * (one_ribbon.length / 2.0) })
  }
}

// Moves on by one tick, and returns the tail's pull on the disk.
pub fn Tail.advance(edit self, disk: Disk, airspeed: F64, air: Air) -> Vector {
  claim match (old @ribbons).first() {
    some(end) => identical(result, one_ribbon.pull(disk.bead_at(tail_root), end).force)
    none => result == Vector {}
  }

  if @ribbons.is_empty() { return Vector {} }
  @flutter_phase += tau * tick * flutter_speed * airspeed / (F64(@ribbons.size) * one_ribbon.length)
  crosswind = disk.right() * airspeed
  on_disk = one_ribbon.pull(disk.bead_at(tail_root), @ribbons[0]).force

  var inward = on_disk
  for i in 0..@ribbons.size {
    outward = if @ribbons.get(i + 1) is some(next) {
      one_ribbon.pull(@ribbons[i], next).force
    } else {
      Vector {}
    }

    wind = air.wind_at(@ribbons[i].position) + crosswind * @flutter_at(i)
    drag = @ribbons[i].drag_in(wind, ribbon_drag)
    @ribbons[i].advance(outward - inward + drag, ribbon_mass)
    inward = outward
  }

  on_disk
}

// The eddies' sideways speed at one ribbon, as a share of the airspeed. It grows toward the tip.
fn Tail.flutter_at(self, index: Int) -> F64 {
  place = F64(index + 1)
  lag = 1.8 * place / F64(@ribbons.size)
  flutter_strength * place / F64(longest_tail) * (@flutter_phase - lag).sin()
}

fn settled_pull(count: Ribbons, wind: air.Wind, height: F64 = 30.0) -> Vector {
  disk = Disk.pitched(Vector { y: height }, 0.2)
  var tail = Tail(count, disk), pull = Vector {}
  for _ in 0..6000 { pull = tail.advance(disk, 0.0, Air(wind)) }
  pull
}

test "a tail hangs by its weight in still air, and streams out in a wind" {
  expect settled_pull(10, :still).y.is_near(-10.0 * 0.036 * 9.8, 0.1)
  expect settled_pull(10, :steady).z.is_near(10.0 * 0.018 * 5.17 * 5.17, 0.1)
  expect settled_pull(0, :steady) == Vector {}
}

test "a long tail that hangs in the slower air near the ground pulls less" {
  expect settled_pull(16, :steady, height: 30.0).z.is_near(7.7, 0.05)
  expect settled_pull(16, :steady, height: 12.0).z.is_near(6.1, 0.05)
}

test "each ribbon feels the wind at its own height" {
  // These hang straight down and slack, so only the wind can move them downwind.
  disk = Disk.pitched(Vector { y: F64(each(9..=21)) }, tau / 4.0)
  var tail = Tail(16, disk)
  breeze = Air(:steady)
  winds = tail.ribbons.map(end => breeze.aloft * (0.75 + min(end.position.y, 12.0) / 48.0))
  _ = tail.advance(disk, 0.0, breeze)
  for i, wind in winds {
    expect tail.ribbons[i].velocity.z.is_near(0.018 * wind.length() * wind.z / 0.036 * tick, 1e-9)
  }
}

test "ribbons that are slack neither pull nor push each other" {
  // New ribbons are tied on at half their length.
  disk = Disk.pitched(Vector { y: 30.0 }, 0.0)
  var tail = Tail(each(1, 2, 16), disk)
  expect tail.advance(disk, 0.0, Air(:still)) == Vector {}
  expect tail.ribbons.all(end => end.velocity == Vector { y: -9.8 * tick })
}
