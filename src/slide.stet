// The plain version of a slide: one car on four equally loaded tires, followed until it stops.
//
// A tire's friction is an ellipse. A locked wheel's is a circle, so it drags against its motion
// with the road's full grip. A rolling wheel has that grip sideways, but only its drag lengthwise.
import ./impact { Motion }
import ./scene { Car, CarIndex, Scene, Wheel }
import ./vector { Vector }
import ./versions { Version }

pub const step_seconds: F32 = 0.01

// The speed that one wheel takes off the car in a step, at a grip of 1.
pub const wheel_braking: F32 = 9.81 * step_seconds / 4.0

// A rolling wheel nears its full sideways grip once its slip angle passes this, in radians.
pub const rolling_slip: F32 = 0.1

// A car slower than this, in m/s, has stopped. It would have gone less than 5 mm more.
pub const stopped_speed: F32 = 0.02

// A part of the motion that dies away is cut to zero here, before it becomes a slow subnormal.
pub const negligible: F32 = 1e-9

// The heading isn't reduced to one turn, so it also says how far the car has spun.
pub data Pose { x_m: F32, y_m: F32, heading_deg: F32 }

type Tire { place: Vector, slip_scale: F32, lengthwise: F32, sideways: F32 }

fn Tire.new(car: Car, wheel: Wheel, grip: F32, drag: F32) -> Tire {
  place = Vector {
    x: car.wheelbase() * if wheel.is_front { 0.5 } else { -0.5 },
    y: car.track() * if wheel.is_left { 0.5 } else { -0.5 },
  }

  sideways = grip * wheel_braking
  if car.locked_wheels.has(wheel) {
    return Tire { place, slip_scale: 1.0, lengthwise: sideways, sideways }
  }

  lengthwise = min(drag, grip) * wheel_braking * rolling_slip
  Tire { place, slip_scale: rolling_slip, lengthwise, sideways }
}

// Returns the velocity that the tire takes off the car in one step.
fn Tire.braking(self, motion: Motion, limit: F32) -> Vector {
  ground = motion.velocity.plus(Vector { x: -@place.y, y: @place.x }.times(motion.spin))
  slip = Vector { x: ground.x * @slip_scale, y: ground.y }
  inverse_slip = 1.0 / slip.dot(slip).sqrt()
  Vector {
    x: ground.x * min(@lengthwise * inverse_slip, limit),
    y: ground.y * min(@sideways * inverse_slip, limit),
  }
}

// Returns the largest share of its own velocity that a tire may take off in one step. Any more, and
// the four of them could reverse a car that has nearly stopped.
pub fn braking_limit(car: Car) -> F32 {
  reach_squared = (car.wheelbase() * car.wheelbase() + car.track() * car.track()) / 4.0
  0.25 / max(reach_squared / car.gyration(), 1.0)
}

pub type Slide {
  tires: [Tire; 4],
  gyration: F32,
  braking_limit: F32,
  pub readonly start: Pose,
  pub readonly motion: Motion,
  pub readonly facing: Vector,
  // These count from the start, so that small steps aren't lost in a large coordinate.
  pub readonly moved: Vector = Vector { x: 0.0, y: 0.0 },
  pub readonly turned: F32 = 0.0,
}

pub fn Slide.new(scene: Scene, version: Version, index: CarIndex, motion: Motion) -> Slide {
  car = scene.cars[index]
  drawn = version.cars[index]
  facing = vector.direction(drawn.heading_deg)
  contact = Vector { x: drawn.forward_m, y: drawn.left_m }.rotated(facing)
  Slide {
    tires: [
      Tire(car, :front_left, version.grip, drawn.rolling_drag),
      Tire(car, :front_right, version.grip, drawn.rolling_drag),
      Tire(car, :rear_left, version.grip, drawn.rolling_drag),
      Tire(car, :rear_right, version.grip, drawn.rolling_drag),
    ],
    gyration: car.gyration(),
    braking_limit: braking_limit(car),
    start: Pose {
      x_m: version.x_m - contact.x,
      y_m: version.y_m - contact.y,
      heading_deg: drawn.heading_deg,
    },
    motion,
    facing,
  }
}

// Twice the kinetic energy of each kilogram.
fn Slide.energy(self) -> F32 {
  @motion.velocity.dot(@motion.velocity) + @motion.spin * @motion.spin * @gyration
}

pub fn Slide.is_moving(self) -> Bool { @energy() > stopped_speed * stopped_speed }

pub fn Slide.pose(self) -> Pose {
  Pose {
    x_m: @start.x_m + @moved.x,
    y_m: @start.y_m + @moved.y,
    heading_deg: @start.heading_deg + @turned.to_degrees(),
  }
}

fn significant(value: F32) -> F32 {
  if value.abs() > negligible { value } else { 0.0 }
}

// Returns the unit vector at a small angle, from the tangent of half of it.
fn small_turn(radians: F32) -> Vector {
  tangent = radians * (0.5 + radians * radians * (1.0 / 24.0))
  Vector { x: 1.0 - tangent * tangent, y: tangent + tangent }.times(1.0 / (1.0 + tangent * tangent))
}

// Takes off the speed and the spin that the tires absorb in one step.
pub fn Slide.brake(edit self) {
  before = Motion {
    velocity: Vector { x: significant(@motion.velocity.x), y: significant(@motion.velocity.y) },
    spin: significant(@motion.spin),
  }

  var total = Vector { x: 0.0, y: 0.0 }, torque = F32(0)
  for tire in @tires {
    braking = tire.braking(before, @braking_limit)
    total = total.plus(braking)
    torque += tire.place.cross(braking)
  }

  @motion = Motion {
    velocity: before.velocity.minus(total),
    spin: before.spin - torque * (1.0 / @gyration),
  }
}

fn Slide.coast(edit self, seconds: F32) {
  @moved = @moved.plus(@motion.velocity.times(seconds).rotated(@facing))
  angle = @motion.spin * seconds
  turn = small_turn(angle)
  @turned += angle
  @facing = @facing.rotated(turn)
  @motion.velocity = @motion.velocity.unrotated(turn)
}

// It begins with half a step, so that the tires always act in the middle of one. Otherwise they'd
// lag behind a spinning car, and its rest would be out by a percent or two.
pub fn Slide.begun(self) -> Slide {
  var slide = self
  if slide.is_moving() { slide.coast(step_seconds / 2.0) }
  slide
}

pub fn Slide.step(edit self) {
  @brake()
  @coast(step_seconds)
}

fn Slide.run(self, visit: fn(Pose)) -> Pose {
  var slide = @begun()
  while slide.is_moving() {
    visit(slide.pose())
    slide.step()
  }

  slide.pose()
}

pub fn Slide.rest(self) -> Pose {
  @run(_ => {})
}

// Returns each one's `rest`, and how many steps the two took. They take turns, so that the
// processor can work on both at once.
pub fn rests(first: Slide, second: Slide) -> ([Pose; 2], Size) {
  var a = first.begun(), b = second.begun(), steps: Size = 0
  while a.is_moving() and b.is_moving() {
    a.brake()
    b.brake()
    a.coast(step_seconds)
    b.coast(step_seconds)
    steps += 2
  }

  while a.is_moving() {
    a.step()
    steps += 1
  }

  while b.is_moving() {
    b.step()
    steps += 1
  }

  ([a.pose(), b.pose()], steps)
}

fn Pose.halfway_to(self, other: Pose) -> Pose {
  Pose {
    x_m: (@x_m + other.x_m) / 2.0,
    y_m: (@y_m + other.y_m) / 2.0,
    heading_deg: (@heading_deg + other.heading_deg) / 2.0,
  }
}

// Returns the car's pose at the impact and every `step_seconds` after it, ending with its rest.
pub fn Slide.path(self) -> List<Pose> {
  var mid_step = List<Pose>()
  rest = @run(pose => mid_step.push(pose))
  mid_step.push(rest)

  var poses: List<Pose> = [@pose()]
  for at in 1..mid_step.size { poses.push(mid_step[at - 1].halfway_to(mid_step[at])) }
  if @is_moving() { poses.push(rest) }
  poses
}
