// The plain version of the impact: one instant impulse between two rigid bodies, after Kudlich and
// Slibar. The cars crush until their contact points move together, or scrape past each other if
// friction can't hold them, and then `bounce` adds its share of that impulse again.
import ./scene { Car, Scene }
import ./vector { Vector }
import ./versions { CarVersion, Version }

pub const kmh_per_mps: F32 = 3.6

// How a car moves, seen from the car: x is forward and y is left, in m/s. The spin is in radians a
// second, counterclockwise.
pub data Motion { velocity: Vector, spin: F32 }

// A car as it meets the other. Its vectors have x along the impact's direction and y across it.
type Body {
  speed: F32,
  normal: Vector,  // the impact's direction, seen from the car
  velocity: Vector,
  leverage: Vector,  // the torque of a unit push along x, and of one along y
  inverse_mass: F32,
  inverse_inertia: F32,
}

fn Body.new(car: Car, drawn: CarVersion, direction_deg: F32) -> Body {
  speed = drawn.speed_kmh / kmh_per_mps
  normal = vector.direction(direction_deg - drawn.heading_deg)
  contact = Vector { x: drawn.forward_m, y: drawn.left_m }
  inverse_mass = 1.0 / drawn.mass_kg
  Body {
    speed,
    normal,
    velocity: Vector { x: speed * normal.x, y: -speed * normal.y },
    leverage: Vector { x: contact.cross(normal), y: contact.dot(normal) },
    inverse_mass,
    inverse_inertia: inverse_mass / car.gyration(),
  }
}

// How much the contact point's velocity changes for each unit of impulse: a symmetric matrix.
type Mobility { xx: F32, xy: F32, yy: F32 }

fn Body.mobility(self) -> Mobility {
  Mobility {
    xx: @inverse_mass + @leverage.x * @leverage.x * @inverse_inertia,
    xy: @leverage.x * @leverage.y * @inverse_inertia,
    yy: @inverse_mass + @leverage.y * @leverage.y * @inverse_inertia,
  }
}

fn Mobility.plus(self, other: Mobility) -> Mobility {
  Mobility { xx: @xx + other.xx, xy: @xy + other.xy, yy: @yy + other.yy }
}

fn Body.after(self, impulse: Vector) -> Motion {
  change = impulse.rotated(@normal).times(@inverse_mass)
  Motion {
    velocity: Vector { x: @speed + change.x, y: change.y },
    spin: impulse.dot(@leverage) * @inverse_inertia,
  }
}

// Returns the impulse on the second car by the time that the cars stop closing.
fn crushing_impulse(closing: Vector, mobility: Mobility, friction: F32) -> Vector {
  Mobility { xx, xy, yy } = mobility
  sticking = Vector {
    x: yy * closing.x - xy * closing.y,
    y: xx * closing.y - xy * closing.x,
  }.times(1.0 / (xx * yy - xy * xy))

  if sticking.y.abs() <= friction * sticking.x and sticking.x > 0.0 { return sticking }

  slope = if sticking.y < 0.0 { -friction } else { friction }
  push = closing.x / (xx + slope * xy)
  Vector { x: push, y: slope * push }
}

// A car's speed in the impact's direction.
pub spec fn speed_along(car: CarVersion, direction_deg: F32) -> F32 {
  car.speed_kmh / kmh_per_mps * vector.direction(direction_deg - car.heading_deg).x
}

// How far its contact is from its center, in that direction.
pub spec fn contact_along(car: CarVersion, direction_deg: F32) -> F32 {
  normal = vector.direction(direction_deg - car.heading_deg)
  car.forward_m * normal.x + car.left_m * normal.y
}

pub spec fn has_impact(version: Version) -> Bool {
  ([a, b], direction_deg) = (version.cars, version.direction_deg)
  speed_along(a, direction_deg) - speed_along(b, direction_deg) > 0.0
    and contact_along(a, direction_deg) > contact_along(b, direction_deg)
}

// Returns how each car leaves the impact, or none if this version has no impact: the cars aren't
// closing, or the impact's direction doesn't lead from the first car toward the second.
pub fn collide(scene: Scene, version: Version) -> [Motion; 2]? {
  claim (result is not none) == has_impact(version)

  first = Body(scene.cars[0], version.cars[0], version.direction_deg)
  second = Body(scene.cars[1], version.cars[1], version.direction_deg)
  closing = first.velocity.minus(second.velocity)
  if not (closing.x > 0.0 and first.leverage.y > second.leverage.y) { return none }

  impulse = crushing_impulse(closing, first.mobility().plus(second.mobility()), version.friction)
    .times(1.0 + version.bounce)
  [first.after(impulse.times(-1.0)), second.after(impulse)]
}
