// The slides of one vector of cars, and the arithmetic of their steps.
//
// This repeats src/slide.stet without branches. It has to keep that order of operations, so that
// each lane rounds exactly as the plain version does.
import cpu/simd512
import /src/reach/sliding { Sliding }
import /src/scene { Car, Wheel }
import /src/slide { Pose, negligible, rolling_slip, step_seconds, stopped_speed }
import ./draws { Slot }
import ./launch { Launches }

pub const lane_count = 16
pub const group_count = 8

// The steps between two chances to empty and refill a lane. Until then a stopped car stands still.
pub type Round = Int where 1 <= it <= 128

pub type Lane = Int where 0 <= it < lane_count
pub type Lanes = [F32; lane_count]

const zeros: Lanes = [0.0; lane_count]

// What's the same about a car in every version. The wheels are in the order of `Wheel.all`.
pub data Chassis {
  half_wheelbase: F32,
  half_track: F32,
  is_locked: [Bool; 4],
  slip_scale: [F32; 4],
  gyration: F32,
  per_gyration: F32,
  braking_limit: F32,
}

pub fn Chassis.new(car: Car) -> Chassis {
  var is_locked = [false; 4], slip_scale = [F32(0); 4]
  for at, wheel in Wheel.all {
    is_locked[at] = car.locked_wheels.has(wheel)
    slip_scale[at] = if is_locked[at] { 1.0 } else { rolling_slip }
  }

  Chassis {
    half_wheelbase: car.wheelbase() * 0.5,
    half_track: car.track() * 0.5,
    is_locked,
    slip_scale,
    gyration: car.gyration(),
    per_gyration: 1.0 / car.gyration(),
    braking_limit: slide.braking_limit(car),
  }
}

pub data Group {
  forward: Lanes = zeros,
  left: Lanes = zeros,
  spin: Lanes = zeros,
  facing_x: Lanes = zeros,
  facing_y: Lanes = zeros,
  moved_x: Lanes = zeros,
  moved_y: Lanes = zeros,
  turned: Lanes = zeros,
  // These don't change during a slide.
  start_x: Lanes = zeros,
  start_y: Lanes = zeros,
  start_heading: Lanes = zeros,
  gripping: Lanes = zeros,
  rolling: Lanes = zeros,
  lengthwise: [Lanes; 4] = [zeros; 4],  // for each wheel, `gripping` or `rolling`
  // These pass from one stage of a step to the next.
  slip: [Lanes; 4] = [zeros; 4],
  tangent: Lanes = zeros,
  scale: Lanes = zeros,
}

pub inline fn Group.load(edit self, lane: Lane, from: Launches, slot: Slot) {
  @forward[lane] = from.forward[slot]
  @left[lane] = from.left[slot]
  @spin[lane] = from.spin[slot]
  @facing_x[lane] = from.facing_x[slot]
  @facing_y[lane] = from.facing_y[slot]
  @moved_x[lane] = from.moved_x[slot]
  @moved_y[lane] = from.moved_y[slot]
  @turned[lane] = from.turned[slot]
  @start_x[lane] = from.x_m[slot]
  @start_y[lane] = from.y_m[slot]
  @start_heading[lane] = from.heading_deg[slot]
  @gripping[lane] = from.gripping[slot]
  @rolling[lane] = from.rolling[slot]
}

pub fn Group.pose(self, lane: Lane) -> Pose {
  Pose {
    x_m: @start_x[lane] + @moved_x[lane],
    y_m: @start_y[lane] + @moved_y[lane],
    heading_deg: @start_heading[lane] + @turned[lane].to_degrees(),
  }
}

pub inline fn Group.sliding(self, lane: Lane) -> Sliding {
  Sliding {
    start_x: @start_x[lane],
    start_y: @start_y[lane],
    start_heading: @start_heading[lane],
    moved_x: @moved_x[lane],
    moved_y: @moved_y[lane],
    turned: @turned[lane],
    facing_x: @facing_x[lane],
    facing_y: @facing_y[lane],
    forward: @forward[lane],
    left: @left[lane],
    spin: @spin[lane],
    gripping: @gripping[lane],
    rolling: @rolling[lane],
  }
}

pub inline fn Group.is_moving(self, lane: Lane, chassis: Chassis) -> Bool {
  (forward, left, spin) = (@forward[lane], @left[lane], @spin[lane])
  forward * forward + left * left + spin * spin * chassis.gyration > stopped_speed * stopped_speed
}

inline fn kept_if(is_kept: Bool, value: F32) -> F32 {
  if is_kept { value } else { 0.0 }
}

inline fn at_most(value: F32, limit: F32) -> F32 {
  if value < limit { value } else { limit }
}

// A stopped car's motion becomes zero here, after which the other stages change nothing.
inline fn Group.cut_motion(edit self, chassis: Chassis) {
  for lane in 0..lane_count {
    is_moving = @is_moving(lane, chassis)
    @forward[lane] = kept_if(is_moving & (@forward[lane].abs() > negligible), @forward[lane])
    @left[lane] = kept_if(is_moving & (@left[lane].abs() > negligible), @left[lane])
    @spin[lane] = kept_if(is_moving & (@spin[lane].abs() > negligible), @spin[lane])
  }
}

// Returns the lengthwise speeds of the left and right wheels, and the sideways speeds of the front
// and rear ones.
inline fn Group.ground(self, lane: Lane, chassis: Chassis) -> (F32, F32, F32, F32) {
  (along, across) = (chassis.half_track * @spin[lane], chassis.half_wheelbase * @spin[lane])
  (@forward[lane] - along, @forward[lane] + along, @left[lane] + across, @left[lane] - across)
}

inline fn squared(x: F32, y: F32) -> F32 { x * x + y * y }

inline fn Group.square_slips(edit self, chassis: Chassis) {
  for lane in 0..lane_count {
    (left, right, front, rear) = @ground(lane, chassis)
    @slip[0][lane] = squared(left * chassis.slip_scale[0], front)
    @slip[1][lane] = squared(right * chassis.slip_scale[1], front)
    @slip[2][lane] = squared(left * chassis.slip_scale[2], rear)
    @slip[3][lane] = squared(right * chassis.slip_scale[3], rear)
  }
}

// The processor takes longer over square roots and divisions if they alternate.
inline fn Group.invert_slips(edit self) {
  for lane in 0..lane_count {
    (a, b) = (@slip[0][lane].sqrt(), @slip[1][lane].sqrt())
    (c, d) = (@slip[2][lane].sqrt(), @slip[3][lane].sqrt())
    (@slip[0][lane], @slip[1][lane]) = (1.0 / a, 1.0 / b)
    (@slip[2][lane], @slip[3][lane]) = (1.0 / c, 1.0 / d)
  }
}

inline fn Group.braking(self, lane: Lane, wheel: Int, x: F32, y: F32, limit: F32) -> (F32, F32) {
  inverse_slip = @slip[wheel][lane]
  (
    x * at_most(@lengthwise[wheel][lane] * inverse_slip, limit),
    y * at_most(@gripping[lane] * inverse_slip, limit),
  )
}

inline fn Group.brake(edit self, chassis: Chassis) {
  (ahead, aside, limit) = (chassis.half_wheelbase, chassis.half_track, chassis.braking_limit)
  for lane in 0..lane_count {
    (left, right, front, rear) = @ground(lane, chassis)
    (x0, y0) = @braking(lane, 0, left, front, limit)
    (x1, y1) = @braking(lane, 1, right, front, limit)
    (x2, y2) = @braking(lane, 2, left, rear, limit)
    (x3, y3) = @braking(lane, 3, right, rear, limit)
    front_torque = (ahead * y0 - aside * x0) + (ahead * y1 + aside * x1)
    torque = front_torque - (ahead * y2 + aside * x2) + (aside * x3 - ahead * y3)
    @forward[lane] -= x0 + x1 + x2 + x3
    @left[lane] -= y0 + y1 + y2 + y3
    @spin[lane] -= torque * chassis.per_gyration
  }
}

inline fn Group.turn(edit self) {
  for lane in 0..lane_count {
    angle = @spin[lane] * step_seconds
    @turned[lane] += angle
    (@tangent[lane], @scale[lane]) = launch.half_tangent(angle)
  }
}

inline fn Group.coast(edit self) {
  for lane in 0..lane_count {
    (forward, left) = (@forward[lane], @left[lane])
    (facing_x, facing_y) = (@facing_x[lane], @facing_y[lane])
    @moved_x[lane] += forward * step_seconds * facing_x - left * step_seconds * facing_y
    @moved_y[lane] += forward * step_seconds * facing_y + left * step_seconds * facing_x

    (cos, sin) = launch.small_turn(@tangent[lane], @scale[lane])
    @facing_x[lane] = facing_x * cos - facing_y * sin
    @facing_y[lane] = facing_x * sin + facing_y * cos
    @forward[lane] = cos * forward + sin * left
    @left[lane] = cos * left - sin * forward
  }
}

// Takes a round of steps in each group whose bit is set in `active`.
//
// A step is one long chain of operations that each wait for the last. So it's cut into stages, and
// each tick runs every stage on a different group, like an assembly line.
//
// Nothing runs at stage 3. The square roots and divisions of `invert_slips` are the slowest part of
// a step, so they get a spare tick to finish before `brake` reads them. That's only for speed. The
// answers need just that the stages keep their order, and that the last is under `group_count`,
// which is when the same group enters again.
pub simd fn advance(
  edit groups: [Group; group_count],
  chassis: Chassis,
  round: Round,
  active: u32,
) {
  simd512.enable()

  for edit group in groups {
    for wheel in 0..4 {
      group.lengthwise[wheel] = if chassis.is_locked[wheel] {
        group.gripping
      } else {
        group.rolling
      }
    }
  }

  // Bit n of `line` is set if the group that entered n ticks ago needs its step.
  var line: u32 = 0
  for tick in 0..(round + 1) * group_count {
    is_entering = tick < round * group_count and (active >> (tick % group_count)) & 1 != 0
    line = (line <<% 1) | u32(is_entering)
    if line & 0b000_0001 != 0 { groups[entered(tick, 0)].cut_motion(chassis) }
    if line & 0b000_0010 != 0 { groups[entered(tick, 1)].square_slips(chassis) }
    if line & 0b000_0100 != 0 { groups[entered(tick, 2)].invert_slips() }
    if line & 0b001_0000 != 0 { groups[entered(tick, 4)].brake(chassis) }
    if line & 0b010_0000 != 0 { groups[entered(tick, 5)].turn() }
    if line & 0b100_0000 != 0 { groups[entered(tick, 6)].coast() }
  }
}

inline fn entered(tick: Int, ticks_ago: Int) -> Int {
  (tick + group_count - ticks_ago) % group_count
}
