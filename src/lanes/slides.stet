// Follows many slides at once, one in each lane. When a lane's car stops, the lane takes the next
// one, so that a long slide doesn't hold up the others.
//
// This repeats the arithmetic of src/slide.stet without branches. It has to keep that order of
// operations, so that each lane rounds exactly as the plain version does.
import cpu/simd512
import /src/scene { Car, CarIndex, Wheel }
import /src/slide { Pose, negligible, rolling_slip, step_seconds, stopped_speed }
import ./launch { Block, Lane, Row, lane_count, zeros }

// Stopped lanes are looked for this often. Until then they stand still.
const steps_per_round = 16

// What's the same about a car in every version. The wheels are in the order of `Wheel.all`.
type Chassis {
  wheel_x: [F32; 4],
  wheel_y: [F32; 4],
  is_locked: [Bool; 4],
  slip_scale: [F32; 4],
  gyration: F32,
  braking_limit: F32,
}

fn Chassis.new(car: Car) -> Chassis {
  var is_locked = [false; 4], slip_scale = [F32(0); 4]
  for at, wheel in Wheel.all {
    is_locked[at] = car.locked_wheels.has(wheel)
    slip_scale[at] = if is_locked[at] { 1.0 } else { rolling_slip }
  }

  (front, left) = (car.wheelbase() * 0.5, car.track() * 0.5)
  Chassis {
    wheel_x: [front, front, -front, -front],
    wheel_y: [left, -left, left, -left],
    is_locked,
    slip_scale,
    gyration: car.gyration(),
    braking_limit: slide.braking_limit(car),
  }
}

type Lanes {
  forward: Row = zeros,
  left: Row = zeros,
  spin: Row = zeros,
  facing_x: Row = zeros,
  facing_y: Row = zeros,
  moved_x: Row = zeros,
  moved_y: Row = zeros,
  turned: Row = zeros,
  gripping: Row = zeros,
  lengthwise: [Row; 4] = [zeros; 4],  // for each wheel
  is_new: [u32; lane_count] = [0; lane_count],
}

inline fn Lanes.is_moving(self, lane: Lane, gyration: F32) -> Bool {
  (forward, left, spin) = (@forward[lane], @left[lane], @spin[lane])
  forward * forward + left * left + spin * spin * gyration > stopped_speed * stopped_speed
}

inline fn kept_if(is_kept: Bool, value: F32) -> F32 {
  if is_kept { value } else { 0.0 }
}

inline fn at_most(value: F32, limit: F32) -> F32 {
  if value < limit { value } else { limit }
}

// A stopped car's motion becomes zero here, after which braking and coasting change nothing.
inline fn Lanes.brake(edit self, lane: Lane, chassis: Chassis) {
  is_moving = @is_moving(lane, chassis.gyration)
  forward = kept_if(is_moving & (@forward[lane].abs() > negligible), @forward[lane])
  left = kept_if(is_moving & (@left[lane].abs() > negligible), @left[lane])
  spin = kept_if(is_moving & (@spin[lane].abs() > negligible), @spin[lane])

  var total_x = F32(0), total_y = F32(0), torque = F32(0)
  for wheel in 0..4 {
    (x, y) = (chassis.wheel_x[wheel], chassis.wheel_y[wheel])
    (ground_x, ground_y) = (forward - y * spin, left + x * spin)
    slip_x = ground_x * chassis.slip_scale[wheel]
    inverse_slip = 1.0 / (slip_x * slip_x + ground_y * ground_y).sqrt()
    braking_x = ground_x * at_most(@lengthwise[wheel][lane] * inverse_slip, chassis.braking_limit)
    braking_y = ground_y * at_most(@gripping[lane] * inverse_slip, chassis.braking_limit)
    total_x += braking_x
    total_y += braking_y
    torque += x * braking_y - y * braking_x
  }

  @forward[lane] = forward - total_x
  @left[lane] = left - total_y
  @spin[lane] = spin - torque * (1.0 / chassis.gyration)
}

inline fn Lanes.coast(edit self, lane: Lane, seconds: F32) {
  (forward, left) = (@forward[lane], @left[lane])
  (facing_x, facing_y) = (@facing_x[lane], @facing_y[lane])
  @moved_x[lane] += forward * seconds * facing_x - left * seconds * facing_y
  @moved_y[lane] += forward * seconds * facing_y + left * seconds * facing_x

  angle = @spin[lane] * seconds
  tangent = angle * (0.5 + angle * angle * (1.0 / 24.0))
  scale = 1.0 / (1.0 + tangent * tangent)
  (cos, sin) = ((1.0 - tangent * tangent) * scale, (tangent + tangent) * scale)
  @turned[lane] += angle
  @facing_x[lane] = facing_x * cos - facing_y * sin
  @facing_y[lane] = facing_x * sin + facing_y * cos
  @forward[lane] = cos * forward + sin * left
  @left[lane] = cos * left - sin * forward
}

// Runs one round, and returns a bit for each lane whose car is still moving.
simd fn Lanes.advance(edit self, chassis: Chassis) -> u64 {
  simd512.enable()

  // A new car begins with half a step. For the others, coasting for no time changes nothing.
  for lane in 0..lane_count {
    is_starting = (@is_new[lane] != 0) & @is_moving(lane, chassis.gyration)
    @coast(lane, kept_if(is_starting, step_seconds / 2.0))
    @is_new[lane] = 0
  }

  for _ in 0..steps_per_round {
    for lane in 0..lane_count { @brake(lane, chassis) }
    for lane in 0..lane_count { @coast(lane, step_seconds) }
  }

  var moving: u64 = 0
  for lane in 0..lane_count {
    moving |= if @is_moving(lane, chassis.gyration) { u64(1) << lane } else { 0 }
  }

  moving
}

fn Lanes.load(
  edit self,
  lane: Lane,
  chassis: Chassis,
  blocks: [Block],
  car: CarIndex,
  version: Size,
) {
  from = blocks[version / lane_count].cars[car]
  at = version % lane_count
  @forward[lane] = from.forward[at]
  @left[lane] = from.left[at]
  @spin[lane] = from.spin[at]
  @facing_x[lane] = from.facing_x[at]
  @facing_y[lane] = from.facing_y[at]
  @gripping[lane] = from.gripping[at]
  for wheel, is_locked in chassis.is_locked {
    @lengthwise[wheel][lane] = if is_locked { from.gripping[at] } else { from.rolling[at] }
  }

  @moved_x[lane] = 0.0
  @moved_y[lane] = 0.0
  @turned[lane] = 0.0
  @is_new[lane] = 1
}

fn Lanes.pose(self, lane: Lane, blocks: [Block], car: CarIndex, version: Size) -> Pose {
  from = blocks[version / lane_count].cars[car]
  at = version % lane_count
  Pose {
    x_m: from.x_m[at] + @moved_x[lane],
    y_m: from.y_m[at] + @moved_y[lane],
    heading_deg: from.heading_deg[at] + @turned[lane].to_degrees(),
  }
}

// Returns where one car stops in each of `queue`, which lists versions by their place in `blocks`.
pub fn rests(car: Car, index: CarIndex, blocks: [Block], queue: [Size]) -> List<Pose> {
  chassis = Chassis(car)
  var poses = List.filled(queue.size, Pose { x_m: 0.0, y_m: 0.0, heading_deg: 0.0 })
  var lanes = Lanes {}, jobs: [Size; lane_count] = [0; lane_count]
  var busy: u64 = 0, next_job: Size = 0
  while busy != 0 or next_job < queue.size {
    while ~busy != 0 and next_job < queue.size {
      lane = Lane((~busy).trailing_zeros())
      lanes.load(lane, chassis, blocks, index, queue[next_job])
      jobs[lane] = next_job
      busy |= u64(1) << lane
      next_job += 1
    }

    var stopped = busy & ~lanes.advance(chassis)
    busy &= ~stopped
    while stopped != 0 {
      lane = Lane(stopped.trailing_zeros())
      poses[jobs[lane]] = lanes.pose(lane, blocks, index, queue[jobs[lane]])
      stopped &= stopped - 1
    }
  }

  poses
}
