// Every number of a version that the scene puts bounds on, so that a report can go through them.
import ./bounds { Bounds }
import ./plain { RestBound }
import ./scene { Car, CarIndex, Scene }
import ./slide { Pose }
import ./versions { CarVersion, Version }

pub table SceneItem | label: Str         | unit: Str {
  grip              | "road grip"        | ""
  x                 | "impact x"         | "m"
  y                 | "impact y"         | "m"
  direction         | "impact direction" | "deg"
  bounce            | "impact bounce"    | ""
  friction          | "impact friction"  | ""
}

pub table CarItem | label: Str        | unit: Str {
  speed           | "speed"           | "km/h"
  mass            | "mass"            | "kg"
  heading         | "heading"         | "deg"
  rolling_drag    | "rolling drag"    | ""
  forward         | "contact forward" | "m"
  left            | "contact left"    | "m"
  rest_x          | "rest x"          | "m"
  rest_y          | "rest y"          | "m"
  rest_heading    | "rest heading"    | "deg"
}

pub type Measurement = of_scene(SceneItem) | of_car(CarIndex, CarItem)

pub fn all() -> List<Measurement> {
  var list = SceneItem.all.map(item => Measurement.of_scene(item))
  for car in 0..2 {
    for item in CarItem.all { list.push(:of_car(car, item)) }
  }

  list
}

// Returns those that a version starts from, which are all but the rests.
pub fn starting() -> List<Measurement> { all().filter(measurement => not measurement.is_rest()) }

pub fn of_rest_bound(bound: RestBound) -> Measurement {
  :of_car(bound / 3, [CarItem.rest_x, CarItem.rest_y, CarItem.rest_heading][bound % 3])
}

pub fn Measurement.label(self, scene: Scene) -> Text {
  match self {
    :of_scene(item) => item.label
    :of_car(car, item) => "{scene.cars[car].name} {item.label}"
  }
}

pub fn Measurement.unit(self) -> Str {
  match self {
    :of_scene(item) => item.unit
    :of_car(_, item) => item.unit
  }
}

pub fn Measurement.is_rest(self) -> Bool { self is :of_car(_, :rest_x | :rest_y | :rest_heading) }
pub fn Measurement.is_length(self) -> Bool { @unit() == "m" }
pub fn Measurement.is_angle(self) -> Bool { @unit() == "deg" }

pub fn Measurement.bounds(self, scene: Scene) -> Bounds {
  match self {
    :of_scene(:grip) => scene.grip
    :of_scene(:x) => scene.impact.x_m
    :of_scene(:y) => scene.impact.y_m
    :of_scene(:direction) => scene.impact.direction_deg
    :of_scene(:bounce) => scene.impact.bounce
    :of_scene(:friction) => scene.impact.friction
    :of_car(car, item) => item.bounds(scene.cars[car])
  }
}

fn CarItem.bounds(self, car: Car) -> Bounds {
  match self {
    :speed => car.speed_kmh
    :mass => car.mass_kg
    :heading => car.heading_deg
    :rolling_drag => car.rolling_drag
    :forward => car.contact.forward_m
    :left => car.contact.left_m
    :rest_x => car.rest.x_m
    :rest_y => car.rest.y_m
    :rest_heading => car.rest.heading_deg
  }
}

// Returns the number that's compared with the bounds, in a version whose cars stop at `rests`.
pub fn Measurement.value(self, scene: Scene, version: Version, rests: [Pose; 2]) -> F32 {
  match self {
    :of_scene(:grip) => version.grip
    :of_scene(:x) => version.x_m
    :of_scene(:y) => version.y_m
    :of_scene(:direction) => version.direction_deg
    :of_scene(:bounce) => version.bounce
    :of_scene(:friction) => version.friction
    :of_car(car, item) => item.value(scene.cars[car], version.cars[car], rests[car])
  }
}

fn CarItem.value(self, car: Car, drawn: CarVersion, rest: Pose) -> F32 {
  match self {
    :speed => drawn.speed_kmh
    :mass => drawn.mass_kg
    :heading => drawn.heading_deg
    :rolling_drag => drawn.rolling_drag
    :forward => drawn.forward_m
    :left => drawn.left_m
    :rest_x => rest.x_m
    :rest_y => rest.y_m
    :rest_heading => plain.nearest_heading(rest.heading_deg, car.rest.heading_deg)
  }
}

// The plain version's check leaves out none of the bounds that a report lists.
pub proof fn accepted_means_within_all(
  scene: Scene,
  version: Version,
  rests: [Pose; 2],
  measurement: Measurement,
) {
  claim if plain.accepts(scene, version, rests) {
    measurement.bounds(scene).low
      <= measurement.value(scene, version, rests)
      <= measurement.bounds(scene).high
  }
}
