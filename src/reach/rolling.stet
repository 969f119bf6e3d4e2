// Says which bounds a car with no locked wheel is certain to miss, once it's rolling straight.
//
// A `Shape` is of little use for such a car, since it allows for any steering at all. But the
// car's wheels are alike, so they only ever damp its spin. Let u be its speed along its heading,
// and g be `gripping`. It has *settled* once these hold:
//
//     sideways speed ≤ 0.07 u
//     the speed that its spin gives a wheel, along either axis ≤ 0.025 u
//     its turn in a step ≤ 0.7 g / u
//
// Each wheel then takes at least `min(3.7 g / u, braking_limit)` of any extra sideways speed off
// the car in a step. That shrinks the spin and the sideways speed faster than drag shrinks u, so it
// stays settled until u is down to `2 g / braking_limit`, and what's left of both adds up to
// little.
import /src/lanes/group { Chassis }
import /src/slide { rolling_slip, step_seconds, stopped_speed }
import ./sliding { Sliding, Target }

// A settled wheel's drag is at least this share of what it would be in a straight line.
const least_drag: F32 = 0.71

// What `Reach` knows about the rest of a slide.
pub data Outlook {
  pace: F32,
  steps: F32,     // a bound on 1 / power, for a pace of 1
  rounding: F32,  // a bound on what rounding adds up to, as a share, or NaN if there's none
}

pub inline fn misses(car: Sliding, outlook: Outlook, chassis: Chassis, target: Target) -> u32 {
  Outlook { pace, steps, rounding } = outlook
  (speed, sideways, spin) = (car.forward.abs(), car.left.abs(), car.spin.abs())
  (ahead, limit) = (chassis.half_wheelbase, chassis.braking_limit)
  leverage = ahead * ahead * chassis.per_gyration
  drag = car.rolling * (4.0 / rolling_slip)
  fading = car.gripping * (1.0 / limit)
  is_settled = (sideways <= 0.07 * speed)
    & (spin * max(ahead, chassis.half_track) <= 0.025 * speed)
    & (spin * step_seconds * speed <= 0.7 * car.gripping)
    & (speed >= 2.0 * fading)
    & (drag <= (8.0 * min(leverage, 1.0) - 0.25) * car.gripping)

  // The crawl at the end, by the same sum as a `Band`'s tail.
  tail = (6.3 * step_seconds / (4.0 * limit)) * steps * fading

  // The seconds in which the sideways speed dies away, and the radians that the car can still turn.
  (damped, limited) = (pace * (0.25 / 3.7) / car.gripping, 0.25 / limit)
  settling = step_seconds * if damped > limited { damped } else { limited }
  turn = spin * (settling * (1.0 / leverage) + tail * fading * (2.0 / stopped_speed) / speed)
  drift = settling * (sideways + pace * turn)

  // How far it rolls, if turning adds to its speed or takes from it as much as it can.
  per_drag = step_seconds / (2.0 * drag)
  (fastest, slowest) = (speed + 0.075 * pace * turn, speed - 0.075 * pace * turn)
  last = 2.0 * fading + stopped_speed
  farthest = fastest * fastest * per_drag * (1.0 / least_drag)
  nearest = ((slowest * slowest - last * last) * per_drag - slowest * step_seconds)
    * (1.0 - turn * turn / 2.0)

  // Rounding can also leave the car a trace of spin.
  stray = (1e-6 / ahead) * farthest
  margin = tail + rounding * (2.0 * farthest + car.course().moved) + 0.001
  length = (farthest - nearest) / 2.0 + turn * drift + margin
  width = (turn + stray) * farthest + drift + margin
  middle = ((farthest + nearest) / 2.0).copysign(car.forward)
  x = car.course().x_m + middle * car.facing_x - target.x
  y = car.course().y_m + middle * car.facing_y - target.y
  (cos, sin) = (car.facing_x, car.facing_y)
  misses_place = sliding.count_misses(
    x.abs() - target.half_x > length * cos.abs() + width * sin.abs(),
    y.abs() - target.half_y > length * sin.abs() + width * cos.abs(),
    ((x * cos + y * sin).abs() - target.extent(cos, sin) > length)
      | ((y * cos - x * sin).abs() - target.extent(sin, cos) > width),
  )

  // The spin keeps its sign, so the turn is all to one side.
  heading = car.start_heading + (car.turned + (turn / 2.0).copysign(car.spin)).to_degrees()
  apart = heading - target.heading
  play = (turn / 2.0 + stray + rounding * (car.turned.abs() + 1.0)).to_degrees() + 0.01
  misses_heading =
    (apart - 360.0 * (apart * (1.0 / 360.0) + 0.5).floor()).abs() - target.half_heading > play

  if is_settled & (turn < 0.5) {
    misses_place +% if misses_heading { 1 } else { 0 }
  } else {
    0
  }
}
