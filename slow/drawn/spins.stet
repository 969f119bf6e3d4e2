// spins FIRST COUNT: hides a crash in which a car spins right round in each of the scenes that have
// these seeds, and checks that steering finds one like it.
import random
import /src/bounds { Bounds }
import /src/plain
import /src/scene { Car, Contact, Impact, Rest, Scene, Wheel }
import /src/slide { Pose }
import /src/steering/steering
import /src/versions { Version }
import ./wild { between }

fn around(middle: F32, half: F32) -> Bounds { Bounds { low: middle - half, high: middle + half } }

fn any_car(edit rng: random.Rng, name: Str) -> Car {
  // allow(slow-guard): a drawn car should pass the same checks as one in a file
  Car {
    // allow(slow-guard): and so should its name
    name,
    mass_kg: around(between(edit rng, 1000.0, 2400.0), 50.0),
    length_m: between(edit rng, 4.0, 5.5),
    width_m: between(edit rng, 1.7, 2.0),
    locked_wheels: rng.sample(Wheel.all, [0, 0, 1, 2, 4][rng.below(5)]),
    heading_deg: around(between(edit rng, 0.0, 360.0), 3.0),
    contact: Contact {
      forward_m: around(between(edit rng, -1.8, 1.8), 0.1),
      left_m: around(between(edit rng, -0.7, 0.7), 0.1),
    },
    rest: Rest { x_m: around(0.0, 0.0), y_m: around(0.0, 0.0), heading_deg: around(0.0, 0.0) },
  }
}

data Crash { scene: Scene, version: Version, rests: [Pose; 2] }

// Returns a crash of two passenger cars, with its rests measured to 1 m and 15°.
fn any_crash(seed: u64) -> Crash {
  var rng = random.new(seed)
  loop {
    direction_deg = around(between(edit rng, 0.0, 360.0), 10.0)
    var scene = Scene {
      grip: around(between(edit rng, 0.5, 0.85), 0.08),
      impact: Impact { x_m: around(0.0, 0.3), y_m: around(0.0, 0.3), direction_deg },
      cars: [any_car(edit rng, "A"), any_car(edit rng, "B")],
    }

    version = versions.draw(scene, seed, rng.below(1 << 30))
    rests = plain.rests(scene, version) else continue
    if not rests.all(rest => rest.x_m.hypot(rest.y_m) < 200.0) { continue }
    if not [0, 1].any(
      car => (rests[car].heading_deg - version.cars[car].heading_deg).abs() > 360.0
    ) {
      continue
    }

    for car, rest in rests {
      heading_deg = plain.nearest_heading(rest.heading_deg, around(180.0, 0.0))
      scene.cars[car].rest = Rest {
        x_m: around(rest.x_m + between(edit rng, -0.9, 0.9), 1.0),
        y_m: around(rest.y_m + between(edit rng, -0.9, 0.9), 1.0),
        heading_deg: around(heading_deg + between(edit rng, -14.0, 14.0), 15.0),
      }
    }

    return Crash { scene, version, rests }
  }
}

// As `--could` does, for the car's true speed and all those above it.
fn Crash.is_possible(self, car: Int) -> Bool {
  var scene = copy @scene
  scene.cars[car].speed_kmh = Bounds { low: @version.cars[car].speed_kmh, high: 150.0 }
  steering.find(scene, 1) is not none
}

// Some fit has to make the true crash's turns, after only a few of the usual rounds.
fn Crash.is_homed_in_on(self) -> Bool {
  steering.home_in(@scene, 1, [], rounds: 3).fits.any(fit => {
    [0, 1].all(car => (fit.rests[car].heading_deg - @rests[car].heading_deg).abs() < 180.0)
  })
}

fn main() -> u8 {
  [first, count] = Env.args().filter_map(arg => arg.to_int()) else return 2
  var missed = 0
  for seed in first..first + count {
    crash = any_crash(u64(seed))
    if not (crash.is_possible(0) and crash.is_possible(1) and crash.is_homed_in_on()) {
      Console.print("crash {seed} is missed")
      missed += 1
    }
  }

  Console.print("{missed} of {count} crashes were missed")
  if missed == 0 { 0 } else { 1 }
}
