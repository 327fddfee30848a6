// What the grass does to a kite that has come down.
import math { tau }
import ./disk { Disk, Load, radius }
import ./vector { Vector }

// How the grass holds up a point of the rim, and how it slows one.
const grass_stiffness = 500.0
const grass_damping = 12.0

// The meters by which a kite that's down can clear the grass.
const highest_hop = 0.9

// The height of the lowest point of the rim.
pub fn lowest_height(disk: Disk) -> F64 {
  claim if result <= 0.0 { not clears_grass_by(disk, 1.0) }

  disk.position.y - rim_drop(disk)
}

// How far that is below the middle.
fn rim_drop(disk: Disk) -> F64 { radius * disk.back.x.hypot(disk.back.z) }

// A kite that's down is out of the wind. It topples, and comes to rest on eight points of its rim.
pub fn grass_load(disk: Disk) -> Load {
  var load = Load {}
  for i in 0..8 {
    angle = tau * F64(i) / 8.0
    point = disk.bead_at(Vector { x: angle.cos(), y: angle.sin() } * radius)
    if point.position.y < 0.0 {
      support = Vector { y: -point.position.y * grass_stiffness }
      load.add(support - point.velocity * grass_damping, point.position - disk.position)
    }
  }

  load
}

// With no air to slow it, a hard crash or a stretched line would throw the kite high. So the grass
// catches the lowest point of its rim at the top of a hop, and the rest topples on about that.
pub fn snag(edit disk: Disk) {
  claim not clears_grass_by(disk, 1.0)
  claim clears_grass_by(old disk, 0.9) or identical(disk, old disk)

  highest = highest_hop + rim_drop(disk)
  if disk.position.y > highest {
    disk.position.y = highest
    disk.stop_rising(Vector { y: -1.0 }.flattened(disk.back).direction() * radius)
  }
}

pub spec fn clears_grass_by(disk: Disk, meters: F64) -> Bool {
  disk.position.y > meters + rim_drop(disk)
}
