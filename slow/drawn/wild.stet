// Draws scenes from all that a scene file allows: any vehicles, at any speed, on any road and
// anywhere on the map. Each measurement may be exact, tight or vague.
import random
import /src/bounds { Bounds }
import /src/plain
import /src/scene { Car, Contact, Impact, Rest, Scene, Wheel }
import /src/slide { Pose }
import /src/versions

pub fn between(edit rng: random.Rng, low: F64, high: F64) -> F32 {
  F32(low + (high - low) * rng.float())
}

// Returns a number from 0 to 1, and often one of those.
fn any_share(edit rng: random.Rng) -> F64 { (rng.float() * 1.2 - 0.1).clamp(0.0, 1.0) }

fn any_shares(edit rng: random.Rng) -> (F64, F64) {
  middle = any_share(edit rng)
  half = [0.0, 0.002, 0.02, 0.02, 0.1, 1.0][rng.below(6)] * rng.float()
  (max(middle - half, 0.0), min(middle + half, 1.0))
}

fn evenly(share: F64, low: F32, high: F32) -> F32 {
  F32(F64(low) + F64(high - low) * share).clamp(low, high)
}

// This gives every power of ten the same chance.
fn by_ratio(share: F64, low: F32, high: F32) -> F32 {
  F32(F64(low) * F64(high / low).pow(share)).clamp(low, high)
}

fn any_bounds(
  edit rng: random.Rng,
  low: F32,
  high: F32,
  scale: fn(F64, F32, F32) -> F32,
) -> Bounds {
  (from, to) = any_shares(edit rng)
  Bounds { low: scale(from, low, high), high: scale(to, low, high) }
}

fn any_car(edit rng: random.Rng, name: Str) -> Car {
  is_usual = rng.chance(0.6)
  (length, width) = (any_share(edit rng), any_share(edit rng))
  length_m = if is_usual { evenly(length, 3.0, 6.0) } else { by_ratio(length, 0.5, 30.0) }
  width_m = if is_usual { evenly(width, 1.4, 2.2) } else { by_ratio(width, 0.5, 30.0) }
  (lightest, heaviest) = if is_usual { (F32(700), F32(3000)) } else { (100.0, 100_000.0) }
  top_speed = [F32(1), 20.0, 100.0, 100.0, 500.0][rng.below(5)]
  anywhere = Bounds { low: -720.0, high: 720.0 }

  // allow(slow-guard): a drawn car should pass the same checks as one in a file
  Car {
    // allow(slow-guard): and so should its name
    name,
    mass_kg: any_bounds(edit rng, lightest, heaviest, by_ratio),
    length_m,
    width_m,
    wheelbase_m: evenly(any_share(edit rng), max(length_m / 3.0, 0.5), length_m),
    track_m: evenly(any_share(edit rng), max(width_m / 3.0, 0.5), width_m),
    locked_wheels: rng.sample(Wheel.all, [0, 0, 1, 2, 3, 4][rng.below(6)]),
    rolling_drag: any_bounds(edit rng, 0.005, 2.0, by_ratio),
    speed_kmh: any_bounds(edit rng, -top_speed, top_speed, evenly),
    heading_deg: any_bounds(edit rng, -720.0, 720.0, evenly),
    contact: Contact {
      forward_m: any_bounds(edit rng, -length_m / 2.0, length_m / 2.0, evenly),
      left_m: any_bounds(edit rng, -width_m / 2.0, width_m / 2.0, evenly),
    },
    rest: Rest { x_m: anywhere, y_m: anywhere, heading_deg: anywhere },
  }
}

fn any_place(edit rng: random.Rng, far: F32) -> Bounds {
  middle = evenly(any_share(edit rng), -far, far)
  any_bounds(edit rng, middle - 1.0, middle + 1.0, evenly)
}

// Returns a scene whose rests say little, and whose cars may never collide.
pub fn any_start(edit rng: random.Rng) -> Scene {
  far = [F32(0), 0.0, 100.0, 999.0][rng.below(4)]
  Scene {
    grip: any_bounds(edit rng, if rng.chance(0.5) { 0.4 } else { 0.02 }, 2.0, by_ratio),
    impact: Impact {
      x_m: any_place(edit rng, far),
      y_m: any_place(edit rng, far),
      direction_deg: any_bounds(edit rng, -720.0, 720.0, evenly),
      bounce: any_bounds(edit rng, 0.0, 1.0, evenly),
      friction: any_bounds(edit rng, 0.0, if rng.chance(0.7) { 1.0 } else { 10.0 }, evenly),
    },
    cars: [any_car(edit rng, "First"), any_car(edit rng, "Second")],
  }
}

fn is_on_map(pose: Pose) -> Bool { pose.x_m.abs() <= 1000.0 and pose.y_m.abs() <= 1000.0 }

fn span(values: [F32], margin: F32) -> Bounds {
  (some(low), some(high)) = (values.min(), values.max()) else panic("no values")
  Bounds { low: low - margin, high: high + margin }
}

// Returns the tightest bounds that hold every pose. Taking turns off a heading rounds it, so that
// gets a little room.
fn rest_around(poses: [Pose], near_deg: F32) -> Rest {
  near = span([near_deg], 0.0)
  first = span([plain.nearest_heading(poses[0].heading_deg, near)], 0.0)
  Rest {
    x_m: span(poses.map(pose => pose.x_m), 0.0),
    y_m: span(poses.map(pose => pose.y_m), 0.0),
    heading_deg: span(poses.map(pose => plain.nearest_heading(pose.heading_deg, first)), 0.1),
  }
}

// Returns a scene whose rests' bounds just hold some of its first versions, among them version 0.
// So there are fits at their very ends.
pub fn scene(seed: u64) -> Scene {
  var rng = random.new(seed)
  loop {
    var drawn = any_start(edit rng)
    first = plain.rests(drawn, versions.draw(drawn, seed, 0)) else continue
    if not first.all(is_on_map) { continue }

    held = List
      .filled_by([1, 2, 3, 5, 10][rng.below(5)], number => versions.draw(drawn, seed, number))
      .filter_map(version => plain.rests(drawn, version))
      .filter(poses => poses.all(is_on_map))
    for car in 0..2 {
      near_deg = evenly(rng.float(), -350.0, 350.0)
      drawn.cars[car].rest = rest_around(held.map(poses => poses[car]), near_deg)
    }

    return drawn
  }
}
