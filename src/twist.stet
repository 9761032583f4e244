import ./rings { Ring }
import ./shears { Angle }

// A turn of one ring.
pub data Twist { ring: Ring, angle: Angle }

// Returns the twist that undoes this one.
pub fn Twist.inverse(self) -> Twist { Twist { ring: @ring, angle: -@angle } }
