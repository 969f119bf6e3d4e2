// A version is one way that the collision could have begun: a value for everything that's
// uncertain. One that's drawn depends only on the scene, the seed and its number, so it can always
// be drawn again.
import ./bounds { Bounds }
import ./scene { Car, Scene }

pub const default_seed: u64 = 1

// These are in the scene's units.
pub data Version {
  grip: F32,
  x_m: F32,
  y_m: F32,
  direction_deg: F32,
  bounce: F32,
  friction: F32,
  cars: [CarVersion; 2],
}

pub data CarVersion {
  speed_kmh: F32,
  mass_kg: F32,
  heading_deg: F32,
  rolling_drag: F32,
  forward_m: F32,
  left_m: F32,
}

pub const value_count = 18

// A version's values, in the order of `measurements.starting`.
pub type Values = [F32; value_count]

pub fn Version.of(values: Values) -> Version {
  [grip, x_m, y_m, direction_deg, bounce, friction, ..] = values
  cars = [CarVersion.of(values[6..12]), CarVersion.of(values[12..])]
  Version { grip, x_m, y_m, direction_deg, bounce, friction, cars }
}

pub fn Version.values(self) -> Values {
  [a, b] = @cars
  [
    @grip,
    @x_m,
    @y_m,
    @direction_deg,
    @bounce,
    @friction,
    a.speed_kmh,
    a.mass_kg,
    a.heading_deg,
    a.rolling_drag,
    a.forward_m,
    a.left_m,
    b.speed_kmh,
    b.mass_kg,
    b.heading_deg,
    b.rolling_drag,
    b.forward_m,
    b.left_m,
  ]
}

fn CarVersion.of(values: [F32]) -> CarVersion {
  [speed_kmh, mass_kg, heading_deg, rolling_drag, forward_m, left_m] =
    values else panic("a car has six values")
  CarVersion { speed_kmh, mass_kg, heading_deg, rolling_drag, forward_m, left_m }
}

// What reports and saved rows call a version, such as 7 or S7. A steered one can't be drawn again.
pub data Name { number: Size, is_steered: Bool = false }

pub Name is Shown {
  fn text(self) -> Text { "{if @is_steered { "S" } else { "" }}{@number}" }
}

pub Name is FromText {
  misfit = "must be a version's name, such as 7 or S7"

  fn read(text: Str) -> Name? {
    is_steered = text.starts_with("S")
    number = try if is_steered { text[1..].parse_digits(10) } else { text.to_int() }
    Name { number: try Size.of(number), is_steered }
  }
}

// The numbers come from SplitMix64, which can jump to any position and needs no branches, so lanes
// can draw side by side. Each word gives two values.
const words_per_version: u64 = 9
const golden_gamma: u64 = 0x9e37_79b9_7f4a_7c15

// Which of a version's words gives which two values. Another order would draw other versions.
pub const grip_and_direction_word: u64 = 1
pub const x_and_y_word: u64 = 2
pub const bounce_and_friction_word: u64 = 3

pub data CarWords { speed_and_mass: u64, heading_and_drag: u64, contact: u64 }

pub const car_words: [CarWords; 2] = [
  CarWords { speed_and_mass: 4, heading_and_drag: 5, contact: 6 },
  CarWords { speed_and_mass: 7, heading_and_drag: 8, contact: 9 },
]

inline fn mix(state: u64) -> u64 {
  first = (state ^ (state >> 30)) *% 0xbf58_476d_1ce4_e5b9
  second = (first ^ (first >> 27)) *% 0x94d0_49bb_1331_11eb
  second ^ (second >> 31)
}

// Returns a number that's at least 0 and less than 1.
inline fn share(bits: u32) -> F32 { F32(i32.wrap(bits >> 8)) * (1.0 / 16_777_216.0) }

pub inline fn pick(bounds: Bounds, bits: u32) -> F32 {
  claim if bounds.is_within(-1e6, 1e6) { bounds.low <= result <= bounds.high }

  value = bounds.low + (bounds.high - bounds.low) * share(bits)
  if value < bounds.high { value } else { bounds.high }  // Rounding mustn't carry it past the end.
}

// Returns the generator's state just before the version's words.
pub inline fn start_of(seed: u64, number: Int) -> u64 {
  mix(seed) +% u64.wrap(number) *% words_per_version *% golden_gamma
}

// Returns one of a version's words, which are counted from 1.
pub inline fn word_of(start: u64, word: u64) -> u64 { mix(start +% word *% golden_gamma) }

pub fn draw_pair(start: u64, word: u64, first: Bounds, second: Bounds) -> (F32, F32) {
  bits = word_of(start, word)
  (pick(first, u32.wrap(bits)), pick(second, u32.wrap(bits >> 32)))
}

pub fn draw(scene: Scene, seed: u64, number: Int) -> Version {
  claim result.starts_within(scene)

  start = start_of(seed, number)
  (grip, direction_deg) =
    draw_pair(start, grip_and_direction_word, scene.grip, scene.impact.direction_deg)
  (x_m, y_m) = draw_pair(start, x_and_y_word, scene.impact.x_m, scene.impact.y_m)
  (bounce, friction) =
    draw_pair(start, bounce_and_friction_word, scene.impact.bounce, scene.impact.friction)
  cars = [
    draw_car(scene.cars[0], start, car_words[0]),
    draw_car(scene.cars[1], start, car_words[1]),
  ]
  Version { grip, x_m, y_m, direction_deg, bounce, friction, cars }
}

pub fn draw_car(car: Car, start: u64, words: CarWords) -> CarVersion {
  claim result.starts_within(car)

  prove car.contact.forward_m.is_within(-1e6, 1e6) and car.contact.left_m.is_within(-1e6, 1e6)
  (speed_kmh, mass_kg) = draw_pair(start, words.speed_and_mass, car.speed_kmh, car.mass_kg)
  (heading_deg, rolling_drag) =
    draw_pair(start, words.heading_and_drag, car.heading_deg, car.rolling_drag)
  (forward_m, left_m) = draw_pair(start, words.contact, car.contact.forward_m, car.contact.left_m)
  CarVersion { speed_kmh, mass_kg, heading_deg, rolling_drag, forward_m, left_m }
}

// Returns true if every value that the version starts from is inside its stated bounds.
pub fn Version.starts_within(self, scene: Scene) -> Bool {
  scene.grip.has(@grip)
    and scene.impact.x_m.has(@x_m)
    and scene.impact.y_m.has(@y_m)
    and scene.impact.direction_deg.has(@direction_deg)
    and scene.impact.bounce.has(@bounce)
    and scene.impact.friction.has(@friction)
    and @cars[0].starts_within(scene.cars[0])
    and @cars[1].starts_within(scene.cars[1])
}

pub fn CarVersion.starts_within(self, car: Car) -> Bool {
  car.speed_kmh.has(@speed_kmh)
    and car.mass_kg.has(@mass_kg)
    and car.heading_deg.has(@heading_deg)
    and car.rolling_drag.has(@rolling_drag)
    and car.contact.forward_m.has(@forward_m)
    and car.contact.left_m.has(@left_m)
}
