// Looks for a fit that the search would have lost.
//
// A replay shows that an accepted version fits, but not that a rejected one doesn't, and fits are
// too rare to find a lost one by replaying rejections. But any version that collides *would* fit if
// its rests had been measured just where its cars stop. So this aims the search's shortcuts at
// those rests, and asks them at the impact and after every step. None may ever report a miss.
import /src/impact
import /src/reach/reach { Reach }
import /src/reach/sliding { Sliding, Target }
import /src/scene { CarIndex, Scene }
import /src/slide { Slide }
import /src/versions { Version }
import ./glance
import ./group { Chassis }

// Returns true if no shortcut is wrong about this version.
pub fn passes(scene: Scene, reaches: [Reach; 2], seed: u64, number: Size) -> Bool {
  version = versions.draw(scene, seed, number)
  motions = impact.collide(scene, version)
    else return glance.glance(scene, reaches, seed, number).colliding & 1 == 0

  for car in 0..2 {
    start = Slide(scene, version, car, motions[car])
    rest = start.rest()
    var aimed = reaches[car]
    aimed.target = Target.at(rest)
    seen = glance.glance(scene, [aimed, aimed], seed, number)
    if seen.no_impact & 1 != 0 { return false }

    // The margins for rounding are only meant for a rest that a scene could have.
    if not (rest.x_m.abs() <= 1000.0 and rest.y_m.abs() <= 1000.0) { continue }
    if seen.colliding & 1 != 0 and seen.misses[car][0] > 0 { return false }
    if is_ever_ruled_out(aimed, Chassis(scene.cars[car]), version, car, start) { return false }
  }

  true
}

// A lane is also reviewed once its car has stopped, so this asks then too.
fn is_ever_ruled_out(
  reach: Reach,
  chassis: Chassis,
  version: Version,
  car: CarIndex,
  start: Slide,
) -> Bool {
  var slide = start.begun()
  loop {
    state = Sliding.of(slide, version, car)
    if reach.misses(state.course()) > 0 { return true }
    if chassis.is_locked == [false; 4] and reach.misses_rolling(state, chassis) > 0 { return true }
    if not slide.is_moving() { return false }
    slide.step()
  }
}
