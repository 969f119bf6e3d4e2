// A formula for how much farther a car can slide in a chosen direction.
//
// Let `along` be the car's speed in that direction. If a formula of the motion falls at every step
// by at least the distance that the car goes that way, then it's a bound on all the distance that's
// left. That has to hold for every motion and every heading, so the bound holds however the car
// goes on to spin. Here a step takes the whole force off the motion, and lasts one unit of time.
import math { tau }
import cpu/simd512
import /src/lanes/group { Lanes, lane_count }
import ./tires { Forces, Patches, Tires }
import ./sphere

// The formula's coefficients. Each term has the units of an energy.
pub data Shape {
  energy: F32,  // pace²
  drive: F32,   // along × pace
  ahead: F32,   // along²
  spin: F32,    // spin²
  twist: F32,   // along × spin² / pace
}

// Bounds the formula's second derivative in any direction, from above.
pub fn Shape.upward_bend(self) -> F32 {
  2.0 * (@energy + max(max(@ahead, @spin), 0.0) + @drive.abs() + @twist.abs())
}

// Bounds its size.
pub fn Shape.bend(self) -> F32 {
  2.0 * (@energy.abs() + max(@ahead.abs(), @spin.abs()) + @drive.abs() + @twist.abs())
}

// Directions that are evenly spaced around the circle.
pub type Compass { points: List<(F32, F32)>, gap: F32 }

pub fn Compass.new(count: Size) -> Compass {
  gap = F32(tau) / F32(count)
  Compass { points: List.filled_by(count, i => ((F32(i) * gap).cos(), (F32(i) * gap).sin())), gap }
}

// Returns the most by which the car's speed in any direction can exceed the formula's fall,
// anywhere in each patch. The shape is sound where this isn't positive.
pub simd fn Shape.shortfall(
  self,
  tires: Tires,
  patches: Patches,
  forces: Forces,
  compass: Compass,
) -> Lanes {
  simd512.enable()

  var worst: Lanes = [-F32.infinity(); lane_count]
  for (x, y) in compass.points {
    for k in 0..lane_count {
      // The formula's gradient at the patch's center.
      (forward, left, spin) = (patches.forward[k], patches.left[k], patches.spin[k])
      along = x.mul_add(forward, y * left)
      outward = (@drive - @twist * spin * spin).mul_add(along, 2.0 * @energy)
      onward = (2.0 * @ahead).mul_add(along, @drive + @twist * spin * spin)
      by_forward = forward.mul_add(outward, x * onward)
      by_left = left.mul_add(outward, y * onward)
      by_spin = spin * (2.0 * @twist).mul_add(along, outward + 2.0 * @spin)

      // How fast each part of the force makes it fall.
      rates = [
        by_forward - tires.aside * by_spin,
        by_forward + tires.aside * by_spin,
        by_left + tires.ahead * by_spin,
        by_left - tires.ahead * by_spin,
      ]
      loose_x = by_forward - forces.loose_aside[k] * by_spin
      loose_y = by_left + forces.loose_ahead[k] * by_spin
      var excess =
        forces.loose[k].mul_add(loose_x.mul_add(loose_x, loose_y * loose_y).sqrt(), along)
      for part in 0..4 {
        excess = (-rates[part]).mul_add(forces.middle[part][k], excess)
        excess = rates[part].abs().mul_add(forces.spread[part][k], excess)
      }

      worst[k] = if excess < worst[k] { worst[k] } else { excess }
    }
  }

  // Allow for the rest of the patch, for the directions between the compass's, and for rounding.
  swing = 2.0 * @drive.abs() + 4.0 * @ahead.abs() + 3.0 * @twist.abs()
  (bend, between) = (@bend(), compass.gap * compass.gap / 8.0)
  for k in 0..lane_count {
    worst[k] += (patches.radius[k] + 1e-5) * (1.0 + bend * forces.most[k])
      + between * (1.0 + swing * forces.most[k])
  }

  worst
}

// Adds enough to `energy` to make the shape sound, for every pace that `Tires.forces` covers with
// this `cap`. More `depth` adds less.
pub fn Shape.made_sound(self, tires: Tires, cap: F32, depth: Size, tolerance: F32) -> Shape {
  compasses = [Compass(16), Compass(32), Compass(64)]
  extra = sphere.upper_bound(depth, tolerance, patches => {
    forces = tires.forces(patches, cap)
    radius = patches.radius[0]
    compass = compasses[if radius > 0.01 { 0 } else if radius > 0.002 { 1 } else { 2 }]
    var needed = @shortfall(tires, patches, forces, compass)

    // Each unit of `energy` makes the formula fall faster by twice the power.
    for k in 0..lane_count { needed[k] /= 2.0 * forces.least_power[k] }
    needed
  })

  Shape { ..self, energy: @energy + extra }
}
