// Bounds on what a car's tires do, whichever way it's moving.
//
// A motion is (forward, left, spin), with the spin multiplied by the car's radius of gyration. Its
// length is its *pace*, whose square is twice the energy of each kilogram. A step takes
// `4 × gripping` times the tires' *force* off the motion. Until the car has nearly stopped, that
// force depends only on the motion's direction, so it's enough to look at the unit sphere.
import cpu/simd512
import /src/bounds { Bounds }
import /src/lanes/group { Chassis, Lanes, lane_count }

const zeros: Lanes = [0.0; lane_count]

pub data Tires {
  // Where the wheels are, in radii of gyration.
  ahead: F32,
  aside: F32,
  slip_scale: [F32; 4],
  // Each wheel's lengthwise braking, as a share of its sideways braking.
  lengthwise: [Bounds; 4],
}

// `rolling` is the range of `lengthwise` for a wheel that isn't locked.
pub fn Tires.new(chassis: Chassis, rolling: Bounds) -> Tires {
  var lengthwise = [rolling; 4]
  for wheel, is_locked in chassis.is_locked {
    if is_locked { lengthwise[wheel] = Bounds { low: 1.0, high: 1.0 } }
  }

  Tires {
    ahead: chassis.half_wheelbase / chassis.gyration.sqrt(),
    aside: chassis.half_track / chassis.gyration.sqrt(),
    slip_scale: chassis.slip_scale,
    lengthwise,
  }
}

// In each lane, the motions of pace 1 that are within `radius` of a center.
pub data Patches {
  forward: Lanes = zeros,
  left: Lanes = zeros,
  spin: Lanes = zeros,
  radius: Lanes = zeros,
}

// The force anywhere in each patch. It has four parts: the lengthwise force of the left wheels and
// of the right ones, and the sideways force of the front wheels and of the rear ones.
// One wheel that the car is pivoting on may be left out of those, and is then said to be *loose*.
pub data Forces {
  middle: [Lanes; 4] = [zeros; 4],
  spread: [Lanes; 4] = [zeros; 4],  // how far a part can be from its middle
  // How hard the loose wheel can push in any direction, and where it is.
  loose: Lanes = zeros,
  loose_ahead: Lanes = zeros,
  loose_aside: Lanes = zeros,
  most: Lanes = zeros,         // the whole force's length is at most this
  least_power: Lanes = zeros,  // and the motion times the force is at least this
}

inline fn larger(a: F32, b: F32) -> F32 {
  if a > b { a } else { b }
}

// A wheel's speed or force along one of its axes, anywhere in a patch.
type Range { low: F32, high: F32 }

inline fn Range.around(middle: F32, spread: F32) -> Range {
  Range { low: middle - spread, high: middle + spread }
}

inline fn Range.reversed(self) -> Range { Range { low: -@high, high: -@low } }
inline fn Range.nearest(self) -> F32 { larger(larger(@low, -@high), 0.0) }
inline fn Range.farthest(self) -> F32 { larger(-@low, @high) }

// Returns the most that a wheel's force along an axis can be. It grows with the speed along that
// axis, and shrinks toward zero as the slip across it grows, or as the braking limit takes hold.
inline fn most_force(along: Range, scale: F32, across: Range, grip: Bounds, cap: F32) -> F32 {
  is_positive = along.high > 0.0
  other = if is_positive { across.nearest() } else { across.farthest() }
  slip = (along.high * scale * along.high * scale + other * other).sqrt()
  share = (if is_positive { grip.high } else { grip.low }) / slip
  along.high * if is_positive | (share < cap) { share } else { cap }
}

inline fn force_range(along: Range, scale: F32, across: Range, grip: Bounds, cap: F32) -> Range {
  Range {
    low: -most_force(along.reversed(), scale, across, grip, cap) / 4.0,
    high: most_force(along, scale, across, grip, cap) / 4.0,
  }
}

inline fn Forces.add(edit self, part: Int, lane: Int, force: Range, is_counted: Bool) {
  @middle[part][lane] += if is_counted { (force.high + force.low) / 2.0 } else { 0.0 }
  @spread[part][lane] += if is_counted { (force.high - force.low) / 2.0 } else { 0.0 }
}

// Covers every pace from `cap` times the slip at which the braking limit begins to weaken a tire.
pub simd fn Tires.forces(self, patches: Patches, cap: F32) -> Forces {
  simd512.enable()

  var forces = Forces {}
  full_grip = Bounds { low: 1.0, high: 1.0 }
  (x_reach, y_reach) = (@aside.hypot(1.0), @ahead.hypot(1.0))
  for wheel in 0..4 {
    (side, axle) = (wheel % 2, wheel / 2)
    aside = if side == 0 { @aside } else { -@aside }
    ahead = if axle == 0 { @ahead } else { -@ahead }
    (scale, grip) = (@slip_scale[wheel], @lengthwise[wheel])
    for k in 0..lane_count {
      x = Range.around(patches.forward[k] - aside * patches.spin[k], x_reach * patches.radius[k])
      y = Range.around(patches.left[k] + ahead * patches.spin[k], y_reach * patches.radius[k])
      slip_x = Range { low: x.low * scale, high: x.high * scale }
      force_x = force_range(x, scale, y, grip, cap)
      force_y = force_range(y, 1.0, slip_x, full_grip, cap)
      forces.least_power[k] += x.nearest() * force_x.nearest() + y.nearest() * force_y.nearest()

      // At a pivot, the two ranges' corners go well beyond any force that a tire has.
      corner = force_x.farthest() * force_x.farthest() + force_y.farthest() * force_y.farthest()
      is_loose =
        (corner > 1.05 / 16.0) & (x.farthest() + y.farthest() < 0.03) & (forces.loose[k] == 0.0)
      forces.add(side, k, force_x, not is_loose)
      forces.add(2 + axle, k, force_y, not is_loose)
      forces.loose[k] = if is_loose { 0.25 } else { forces.loose[k] }
      forces.loose_ahead[k] = if is_loose { ahead } else { forces.loose_ahead[k] }
      forces.loose_aside[k] = if is_loose { aside } else { forces.loose_aside[k] }
    }
  }

  leverage = @ahead.hypot(x_reach)
  for k in 0..lane_count {
    (left, right) = (forces.middle[0][k], forces.middle[1][k])
    (front, rear) = (forces.middle[2][k], forces.middle[3][k])
    x_spread = forces.spread[0][k] + forces.spread[1][k]
    y_spread = forces.spread[2][k] + forces.spread[3][k]
    x = (left + right).abs() + x_spread
    y = (front + rear).abs() + y_spread
    turn = (@ahead * (front - rear) - @aside * (left - right)).abs()
      + (@ahead * y_spread + @aside * x_spread)
    forces.most[k] = (x * x + y * y + turn * turn).sqrt() + forces.loose[k] * leverage
  }

  forces
}
