// How much of her route she rides, and how much she walks.
import ./badge { Current }
import ./steering { eased }
import ./vector { Vector }

// How she moved in the last tick. `walking` is the part of `velocity` that was her own doing, and
// `is_steered` is whether a key or a press was sending her anywhere.
pub type Gait { pub readonly velocity: Vector, walking: Vector, is_steered: Bool }

pub fn Gait.at_rest() -> Gait {
  Gait { velocity: Vector {}, walking: Vector {}, is_steered: false }
}

// Her gait a tick later, if she's steered toward `heading` in this current.
pub fn Gait.next(self, current: Current, heading: Vector) -> Gait {
  Gait {
    velocity: eased(@velocity, current.carry(heading)),
    walking: eased(@walking, current.walking(heading)),
    is_steered: heading != Vector {},
  }
}

// How much of that tick's stride she walked, from 0 to 1. She rode the rest. `current` finds the
// one that she's in now, which takes a look at every guest.
pub fn Gait.walked_share(self, stride: Vector, current: fn() -> Current) -> F64 {
  // While she's steered, she rides if a stream moves her faster than she could walk, and otherwise
  // she walks.
  if @is_steered {
    return if current().is_sweeping() { 0.0 } else { 1.0 }
  }

  // When she isn't, she walks only her own last steps, and rides whatever the crowd moves her. This
  // goes by the stride's direction, since a wall may have taken some of her speed.
  if stride == Vector {} { return 0.0 }
  (@walking.dot(stride) / @velocity.dot(stride)).clamp(0.0, 1.0)
}
