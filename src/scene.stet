// What the expert measured, as she writes it in a scene file. Every number is checked here, once.
//
// Positions are on a map with x to the east and y to the north. Angles go counterclockwise from
// east. A car's position is that of its center.
import json { Json }
import ./bounds { Bounds }

// The ranges catch slips of unit, and keep the simulation's arithmetic finite. Because grip and
// drag are above zero, every car stops.
type Coordinate = Bounds where it.is_within(-1000.0, 1000.0), "must be within 1000 m of the origin"
type Angle = Bounds where it.is_within(-720.0, 720.0), "must be from -720 to 720 degrees"
type Grip = Bounds where it.is_within(0.02, 2.0), "must be from 0.02 to 2"
type Drag = Bounds where it.is_within(0.005, 2.0), "must be from 0.005 to 2"
type Bounce = Bounds where it.is_within(0.0, 1.0), "must be from 0 to 1"
type Friction = Bounds where it.is_within(0.0, 10.0), "must be from 0 to 10"
type Mass = Bounds where it.is_within(100.0, 100_000.0), "must be from 100 to 100000 kg"
type Speed = Bounds where it.is_within(-500.0, 500.0), "must be from -500 to 500 km/h"
type Skid = Bounds where it.is_within(0.0, 500.0), "must be from 0 to 500 m"
type Length = F32 where 0.5 <= it <= 30.0, "must be from 0.5 to 30 m"

type Name = Text
  where not it.is_blank() and not it.char_list().any(c => c.is_unsafe_to_print()),
    "must be one line of printable text"

pub data Scene { title: Name = "Two-car collision", grip: Grip, impact: Impact, cars: [Car; 2] }
  where cars[0].name != cars[1].name, "the two cars need different names"

pub data Impact {
  // The point where the cars met.
  x_m: Coordinate,
  y_m: Coordinate,
  // The direction from the first car into the second, square to the crushed surface.
  direction_deg: Angle,
  // The coefficient of restitution.
  bounce: Bounce = Bounds { low: 0.0, high: 0.3 },
  // The coefficient of friction between the two bodies.
  friction: Friction = Bounds { low: 0.4, high: 1.0 },
}

pub data Car {
  name: Name,
  mass_kg: Mass,
  length_m: Length,
  width_m: Length,
  wheelbase_m: Length? = none,
  track_m: Length? = none,
  locked_wheels: List<Wheel>,
  // How much a wheel that still turns holds the car back while it rolls straight, as a share of the
  // weight on it.
  rolling_drag: Drag = Bounds { low: 0.01, high: 0.15 },
  // The speeds to search.
  speed_kmh: Speed = Bounds { low: 0.0, high: 150.0 },
  // The length of its locked-wheel marks up to the impact. The simulation makes no use of it.
  skid_m: Skid? = none,
  heading_deg: Angle,
  contact: Contact,
  rest: Rest,
}
  where length_m / 3.0 <= (wheelbase_m else length_m) <= length_m,
    "the wheelbase must be from a third of the car's length to all of it",
    width_m / 3.0 <= (track_m else width_m) <= width_m,
    "the track must be from a third of the car's width to all of it",
    Set.of(locked_wheels).size == locked_wheels.size, "a locked wheel is listed twice",
    skid_m is none or speed_kmh.low >= 0.0, "with skid_m, speed_kmh can't go below 0",
    contact.forward_m.is_within(-length_m / 2.0, length_m / 2.0)
      and contact.left_m.is_within(-width_m / 2.0, width_m / 2.0), "the contact is outside the car"

// The middle of a car's damage, measured from its center.
pub data Contact { forward_m: Bounds, left_m: Bounds }

pub data Rest { x_m: Coordinate, y_m: Coordinate, heading_deg: Angle }

pub table Wheel | is_front: Bool | is_left: Bool {
  front_left    | true           | true
  front_right   | true           | false
  rear_left     | false          | true
  rear_right    | false          | false
}

pub type CarIndex = Int where 0 <= it < 2

pub Scene is Json

pub fn parse(source: [u8]) -> Scene { json.decode_strict<Scene>(source) }

// Where the scene doesn't give these, they have a passenger car's usual proportions.
pub fn Car.wheelbase(self) -> F32 { @wheelbase_m else (@length_m * 0.6) }
pub fn Car.track(self) -> F32 { @track_m else (@width_m * 0.85) }

// The car's yaw inertia for each kilogram, in square meters, taking it to be a uniform slab.
pub fn Car.gyration(self) -> F32 { (@length_m * @length_m + @width_m * @width_m) / 12.0 }
