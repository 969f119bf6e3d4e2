// A version is one way that the collision could have begun: a value for everything that's
// uncertain. It depends only on the scene, the seed and its number, so it can always be drawn
// again.
import ./bounds { Bounds }
import ./scene { Car, Scene }

// These are in the scene's units.
pub data Version {
  grip: F32,
  x_m: F32,
  y_m: F32,
  direction_deg: F32,
  bounce: F32,
  friction: F32,
  cars: [CarVersion; 2],
}

pub data CarVersion {
  speed_kmh: F32,
  mass_kg: F32,
  heading_deg: F32,
  rolling_drag: F32,
  forward_m: F32,
  left_m: F32,
}

// The numbers come from SplitMix64, which can jump to any position and needs no branches, so lanes
// can draw side by side. Each word gives two values.
const words_per_version: u64 = 9
const golden_gamma: u64 = 0x9e37_79b9_7f4a_7c15

inline fn mix(state: u64) -> u64 {
  first = (state ^ (state >> 30)) *% 0xbf58_476d_1ce4_e5b9
  second = (first ^ (first >> 27)) *% 0x94d0_49bb_1331_11eb
  second ^ (second >> 31)
}

// Returns two shares, each at least 0 and less than 1.
inline fn shares(start: u64, position: u64) -> (F32, F32) {
  word = mix(start +% position *% golden_gamma)
  (share(u32.wrap(word)), share(u32.wrap(word >> 32)))
}

inline fn share(bits: u32) -> F32 { F32(i32.wrap(bits >> 8)) * (1.0 / 16_777_216.0) }

inline fn pick(bounds: Bounds, share_of_width: F32) -> F32 {
  value = bounds.low + (bounds.high - bounds.low) * share_of_width
  if value < bounds.high { value } else { bounds.high }  // Rounding mustn't carry it past the end.
}

pub inline fn draw(scene: Scene, seed: u64, number: Int) -> Version {
  start = mix(seed) +% u64.wrap(number) *% words_per_version *% golden_gamma
  (grip, direction) = shares(start, 1)
  (x, y) = shares(start, 2)
  (bounce, friction) = shares(start, 3)
  Version {
    grip: pick(scene.grip, grip),
    x_m: pick(scene.impact.x_m, x),
    y_m: pick(scene.impact.y_m, y),
    direction_deg: pick(scene.impact.direction_deg, direction),
    bounce: pick(scene.impact.bounce, bounce),
    friction: pick(scene.impact.friction, friction),
    cars: [draw_car(scene.cars[0], start, 4), draw_car(scene.cars[1], start, 7)],
  }
}

inline fn draw_car(car: Car, start: u64, position: u64) -> CarVersion {
  (speed, mass) = shares(start, position)
  (heading, drag) = shares(start, position +% 1)
  (forward, left) = shares(start, position +% 2)
  CarVersion {
    speed_kmh: pick(car.speed_kmh, speed),
    mass_kg: pick(car.mass_kg, mass),
    heading_deg: pick(car.heading_deg, heading),
    rolling_drag: pick(car.rolling_drag, drag),
    forward_m: pick(car.contact.forward_m, forward),
    left_m: pick(car.contact.left_m, left),
  }
}

// Returns true if every value that the version starts from is inside its stated bounds.
pub fn Version.starts_within(self, scene: Scene) -> Bool {
  scene.grip.has(@grip)
    and scene.impact.x_m.has(@x_m)
    and scene.impact.y_m.has(@y_m)
    and scene.impact.direction_deg.has(@direction_deg)
    and scene.impact.bounce.has(@bounce)
    and scene.impact.friction.has(@friction)
    and @cars[0].starts_within(scene.cars[0])
    and @cars[1].starts_within(scene.cars[1])
}

fn CarVersion.starts_within(self, car: Car) -> Bool {
  car.speed_kmh.has(@speed_kmh)
    and car.mass_kg.has(@mass_kg)
    and car.heading_deg.has(@heading_deg)
    and car.rolling_drag.has(@rolling_drag)
    and car.contact.forward_m.has(@forward_m)
    and car.contact.left_m.has(@left_m)
}
