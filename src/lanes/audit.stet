// Looks for a fit that the search would have lost.
//
// A replay shows that an accepted version fits, but not that a rejected one doesn't, and fits are
// too rare to find a lost one by replaying rejections. But any version that collides *would* fit if
// its rests had been measured just where its cars stop. So this aims the search's shortcuts at
// those rests, and asks them at the impact and after every step. None may ever report a miss.
import /src/impact
import /src/reach/reach { Reach }
import /src/reach/sliding { Sliding, Target }
import /src/scene { CarIndex, Scene }
import /src/slide { Pose, Slide }
import /src/versions { Version }
import ./glance
import ./group { Chassis }

// Returns true if no shortcut is wrong about this version.
pub fn passes(scene: Scene, reaches: [Reach; 2], seed: u64, number: Size) -> Bool {
  version = versions.draw(scene, seed, number)
  motions = impact.collide(scene, version)
    else return glance.glance(scene, reaches, seed, number).colliding & 1 == 0

  for car in 0..2 {
    start = Slide(scene, version, car, motions[car])
    aimed = aim(reaches[car], start.rest())
    seen = glance.glance(scene, [aimed else reaches[0], aimed else reaches[1]], seed, number)
    if seen.no_impact & 1 != 0 { return false }

    reach = aimed else continue
    if seen.colliding & 1 != 0 and seen.misses[car][0] > 0 { return false }
    if is_ever_ruled_out(reach, scene, version, car, start) { return false }
  }

  true
}

// Returns none for a rest that no scene could have, since the margins for rounding don't cover it.
pub fn aim(reach: Reach, rest: Pose) -> Reach? {
  if not (rest.x_m.abs() <= 1000.0 and rest.y_m.abs() <= 1000.0) { return none }
  var aimed = reach
  aimed.target = Target.at(rest)
  aimed
}

// A lane is also reviewed once its car has stopped, so this asks then too.
pub fn is_ever_ruled_out(
  reach: Reach,
  scene: Scene,
  version: Version,
  car: CarIndex,
  start: Slide,
) -> Bool {
  chassis = Chassis(scene.cars[car])
  var slide = start.begun()
  loop {
    state = Sliding.of(slide, version, car)
    if reach.misses(state.course()) > 0 { return true }
    if chassis.is_locked == [false; 4] and reach.misses_rolling(state, chassis) > 0 { return true }
    if not slide.is_moving() { return false }
    slide.step()
  }
}
