// A car between two steps of its slide, and the place where it should stop.
import /src/bounds { Bounds }
import /src/plain
import /src/scene { CarIndex, Rest }
import /src/slide { Pose, Slide, rolling_slip, wheel_braking }
import /src/versions { Version }

pub data Sliding {
  // Where it was at the impact, and how far it has gone since.
  start_x: F32,
  start_y: F32,
  start_heading: F32,
  moved_x: F32,
  moved_y: F32,
  turned: F32,
  facing_x: F32,
  facing_y: F32,
  forward: F32,
  left: F32,
  spin: F32,
  // A tire's braking with full grip, and a rolling one's lengthwise.
  gripping: F32,
  rolling: F32,
}

// Returns what a lane would hold at this point of the plain version's slide.
pub fn Sliding.of(slide: Slide, version: Version, car: CarIndex) -> Sliding {
  Sliding {
    start_x: slide.start.x_m,
    start_y: slide.start.y_m,
    start_heading: slide.start.heading_deg,
    moved_x: slide.moved.x,
    moved_y: slide.moved.y,
    turned: slide.turned,
    facing_x: slide.facing.x,
    facing_y: slide.facing.y,
    forward: slide.motion.velocity.x,
    left: slide.motion.velocity.y,
    spin: slide.motion.spin,
    gripping: version.grip * wheel_braking,
    rolling: min(version.cars[car].rolling_drag, version.grip) * wheel_braking * rolling_slip,
  }
}

// What it takes to bound the rest of a car's slide, whichever way the car faces.
pub data Course {
  x_m: F32,
  y_m: F32,
  east: F32,
  north: F32,
  spin: F32,
  gripping: F32,
  rolling: F32,
  moved: F32,    // at least how far it has gone east or west, plus north or south
  stretch: F32,  // how far rounding has taken the squared length of its facing from 1
  doubt: F32,    // how far its motion can be from this, in m/s
}

pub inline fn Sliding.course(self) -> Course {
  Course {
    x_m: @start_x + @moved_x,
    y_m: @start_y + @moved_y,
    east: @forward.mul_add(@facing_x, -@left * @facing_y),
    north: @forward.mul_add(@facing_y, @left * @facing_x),
    spin: @spin,
    gripping: @gripping,
    rolling: @rolling,
    moved: @moved_x.abs() + @moved_y.abs(),
    stretch: @facing_x.mul_add(@facing_x, @facing_y.mul_add(@facing_y, -1.0)).abs(),
    doubt: 0.0,
  }
}

// A rest's bounds, as their middles and how far they go to either side.
pub data Target { x: F32, y: F32, heading: F32, half_x: F32, half_y: F32, half_heading: F32 }

pub fn Target.new(rest: Rest) -> Target {
  Target {
    x: rest.x_m.middle(),
    y: rest.y_m.middle(),
    heading: rest.heading_deg.middle(),
    half_x: rest.x_m.width() / 2.0,
    half_y: rest.y_m.width() / 2.0,
    half_heading: rest.heading_deg.width() / 2.0,
  }
}

// Returns the tightest bounds that a car which stops in this pose would meet.
pub fn Target.at(pose: Pose) -> Target {
  heading = plain.nearest_heading(pose.heading_deg, Bounds { low: 0.0, high: 0.0 })
  Target { x: pose.x_m, y: pose.y_m, heading, half_x: 0.0, half_y: 0.0, half_heading: 0.0 }
}

// How far the bounds on x and y go from their middle, in a direction.
pub inline fn Target.extent(self, x: F32, y: F32) -> F32 { x.abs() * @half_x + y.abs() * @half_y }

// A gap on a slant means that a car misses x or y, though not which.
pub inline fn count_misses(misses_x: Bool, misses_y: Bool, has_gap: Bool) -> u32 {
  if misses_x & misses_y { 2 } else if misses_x | misses_y | has_gap { 1 } else { 0 }
}
