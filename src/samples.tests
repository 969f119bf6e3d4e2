// Scenes for the other modules' tests.
import random
import /slow/drawn/wild { between }
import ./bounds { Bounds }
import ./fits { Fit, PackedFit }
import ./plain
import ./scene as scenes { Car, Contact, Impact, Rest, Scene, Wheel }
import ./slide { Pose }
import ./versions

pub const crossroads_file: Str = embed "../examples/crossroads.json"

pub fn crossroads() -> Scene { parsed(crossroads_file) }

// The same crash, with its rests surveyed to 5 cm and 2°.
pub fn surveyed_file() -> Text {
  places = edited(crossroads_file, `+- 0.5"`, `+- 0.05"`)
  edited(edited(places, "25 +- 10", "25 +- 2"), "193 +- 10", "193 +- 2")
}

pub fn surveyed() -> Scene { parsed(surveyed_file()) }

// One car rolls on for 120 m. In the faster fits, the cars spin up to three turns further.
const glancing_file: Str = embed "../test/scenes/glancing.json"

pub fn glancing() -> Scene { parsed(glancing_file) }

pub fn parsed(file: Str) -> Scene {
  scenes.parse(file) catch e { panic("a bad sample: {e}") }
}

// Replaces a piece of a sample. If that's no longer there, the test fails, where it would otherwise
// go on with the sample as it was.
pub fn edited(file: Str, before: Str, after: Str) -> Text {
  if not file.contains(before) { panic("the sample doesn't have {before}") }
  file.replace(before, after)
}

// Gives the car of that name one more field, whose value is written as in a scene file.
pub fn with_field(file: Str, name: Str, field: Str, written: Str) -> Text {
  edited(file, "\"{name}\",", "\"{name}\", \"{field}\": {written},")
}

pub fn with_skid(file: Str, name: Str, written: Str) -> Text {
  with_field(file, name, "skid_m", written)
}

// Returns bounds from `low` to `high`, or sometimes one exact value between them.
fn some_bounds(edit rng: random.Rng, low: F64, high: F64) -> Bounds {
  if rng.chance(0.8) { return Bounds { low: F32(low), high: F32(high) } }
  value = between(edit rng, low, high)
  Bounds { low: value, high: value }
}

fn any_car(edit rng: random.Rng, name: Str) -> Car {
  length_m = between(edit rng, 2.5, 12.0)
  width_m = between(edit rng, 1.4, 2.6)
  Car {
    name,
    mass_kg: some_bounds(edit rng, 600.0, 9000.0),
    length_m,
    width_m,
    locked_wheels: rng.sample(Wheel.all, rng.below(5)),
    rolling_drag: some_bounds(edit rng, 0.1, 0.6),
    speed_kmh: some_bounds(edit rng, -10.0, 90.0),
    heading_deg: some_bounds(edit rng, -360.0, 360.0),
    contact: Contact {
      forward_m: Bounds { low: -length_m / 2.0, high: length_m / 2.0 },
      left_m: Bounds { low: -width_m / 2.0, high: width_m / 2.0 },
    },
    rest: Rest {
      x_m: Bounds { low: -15.0, high: between(edit rng, 0.0, 30.0) },
      y_m: Bounds { low: between(edit rng, -30.0, 0.0), high: 15.0 },
      heading_deg: Bounds { low: between(edit rng, -200.0, 0.0), high: 150.0 },
    },
  }
}

// Returns a scene in which any two vehicles meet in any way. Its bounds are so wide that some
// versions fit.
pub fn any_scene(seed: u64) -> Scene {
  var rng = random.new(seed)
  Scene {
    grip: some_bounds(edit rng, 0.3, 1.2),
    impact: Impact {
      x_m: some_bounds(edit rng, -2.0, 2.0),
      y_m: some_bounds(edit rng, -2.0, 2.0),
      direction_deg: some_bounds(edit rng, -180.0, 180.0),
      bounce: some_bounds(edit rng, 0.0, 1.0),
      friction: some_bounds(edit rng, 0.0, 2.0),
    },
    cars: [any_car(edit rng, "First"), any_car(edit rng, "Second")],
  }
}

// A car of 1,000 kg runs square into the back of a parked one at 72 km/h, and both skid. They leave
// together at 10 m/s, and so slide 10² / (2 × 0.5 × 9.81) = 10.19 m. A test may give either car
// other speeds, which are written like any measurement.
pub fn rear_end_file(behind_kmh: Str = "72", parked_kmh: Str = "0") -> Text {
  """
    \{
      "grip": 0.5,
      "impact": \{ "x_m": 0, "y_m": 0, "direction_deg": 0, "bounce": 0 },
      "cars": [
        \{
          "name": "Behind", "mass_kg": 1000, "length_m": 4, "width_m": 2,
          "speed_kmh": "{behind_kmh}",
          "locked_wheels": ["front_left", "front_right", "rear_left", "rear_right"],
          "heading_deg": 0, "contact": \{ "forward_m": 2, "left_m": 0 },
          "rest": \{ "x_m": "8.2 +- 0.5", "y_m": "0 +- 0.5", "heading_deg": "0 +- 5" }
        },
        \{
          "name": "Parked", "mass_kg": 1000, "length_m": 4, "width_m": 2,
          "speed_kmh": "{parked_kmh}",
          "locked_wheels": ["front_left", "front_right", "rear_left", "rear_right"],
          "heading_deg": 0, "contact": \{ "forward_m": -2, "left_m": 0 },
          "rest": \{ "x_m": "12.2 +- 1", "y_m": "0 +- 1", "heading_deg": "360 +- 5" }
        }
      ]
    }
    """
}

pub fn rear_end(behind_kmh: Str = "72", parked_kmh: Str = "0") -> Scene {
  parsed(rear_end_file(behind_kmh, parked_kmh))
}

// Returns a made-up fit of the crossroads scene, which was never simulated.
pub fn fit_with_speeds(number: Size, first_kmh: F32, second_kmh: F32) -> PackedFit {
  PackedFit {
    number,
    speeds_kmh: [first_kmh, second_kmh],
    rests: [Pose { x_m: 0.0, y_m: 0.0, heading_deg: 0.0 }; 2],
  }
}

// The same, for a steered fit.
pub fn steered_with_speeds(first_kmh: F32, second_kmh: F32) -> Fit {
  var version = versions.draw(crossroads(), 1, 0)
  version.cars[0].speed_kmh = first_kmh
  version.cars[1].speed_kmh = second_kmh
  Fit { version, rests: [Pose { x_m: 0.0, y_m: 0.0, heading_deg: 0.0 }; 2] }
}

// Returns a point on the unit sphere, which is often near an axis or a plane between two.
pub fn any_direction(edit rng: random.Rng) -> [F32; 3] {
  var parts = [F32(0); 3]
  for edit part in parts {
    part = between(edit rng, -1.0, 1.0) * if rng.chance(0.3) { 0.1 } else { 1.0 }
  }

  length = parts[0].hypot(parts[1]).hypot(parts[2])
  [parts[0] / length, parts[1] / length, parts[2] / length]
}

// Like `any_scene`, on any road and with any wheels that a scene may have.
pub fn any_extreme_scene(seed: u64) -> Scene {
  var scene = any_scene(seed), rng = random.new(~seed)
  grip = F32(0.02 * 100.0.pow(rng.float()))
  scene.grip = Bounds { low: grip, high: min(grip * between(edit rng, 1.0, 1.5), 2.0) }
  for edit car in scene.cars {
    drag = F32(0.005 * 400.0.pow(rng.float().powi(2))).clamp(0.005, 2.0)
    car.rolling_drag = Bounds { low: drag, high: min(drag * between(edit rng, 1.0, 3.0), 2.0) }
    car.wheelbase_m = car.length_m * between(edit rng, 0.34, 1.0)
    car.track_m = max(car.width_m * between(edit rng, 0.34, 1.0), 0.5)

    // This keeps most slides under a few thousand steps.
    top = 300.0 * min(drag, grip) + 5.0
    car.speed_kmh = Bounds { low: -0.1 * min(top, 500.0), high: min(top, 500.0) }
  }

  scene
}

fn exactly(value: F32) -> Bounds { Bounds { low: value, high: value } }

// Shrinks the rests' bounds to just where a version's cars stop, if they collide and stop on the
// map.
pub fn pinned(take scene: Scene, seed: u64, number: Size) -> Scene? {
  poses = try plain.rests(scene, versions.draw(scene, seed, number))
  for car, pose in poses {
    if not (pose.x_m.abs() < 999.0 and pose.y_m.abs() < 999.0) { return none }
    heading = plain.nearest_heading(pose.heading_deg, exactly(0.0))
    heading_deg = Bounds { low: heading - 0.001, high: heading + 0.001 }
    scene.cars[car].rest = Rest { x_m: exactly(pose.x_m), y_m: exactly(pose.y_m), heading_deg }
  }

  scene
}
