// The plain version of the whole simulation. It replays one version at a time, and has the last
// word on whether that version fits.
import ./bounds { Bounds }
import ./impact
import ./scene { Rest, Scene }
import ./slide { Pose, Slide }
import ./versions { Version }

// The six bounds on where the cars stopped: x, y and heading of the first car, then of the second.
pub const rest_bound_count = 6
pub type RestBound = Int where 0 <= it < rest_bound_count

pub type Verdict = fits | no_impact | misses_one(RestBound) | misses_several

// Returns where both cars stop, or none if the version has no impact.
pub fn rests(scene: Scene, version: Version) -> [Pose; 2]? {
  (try rests_and_steps(scene, version)).0
}

// Also returns how many steps that took.
pub fn rests_and_steps(scene: Scene, version: Version) -> ([Pose; 2], Size)? {
  motions = try impact.collide(scene, version)
  slide.rests(Slide(scene, version, 0, motions[0]), Slide(scene, version, 1, motions[1]))
}

// Returns both cars' paths, or none if the version has no impact.
pub fn paths(scene: Scene, version: Version) -> [List<Pose>; 2]? {
  motions = try impact.collide(scene, version)
  [Slide(scene, version, 0, motions[0]).path(), Slide(scene, version, 1, motions[1]).path()]
}

// A car at rest doesn't show how many times it spun. This adds or takes off whole turns, to bring
// a heading as near as it can be to the measured one.
pub fn nearest_heading(heading_deg: F32, measured: Bounds) -> F32 {
  // It only ever moves by whole turns.
  claim any turns: Int { identical(result, heading_deg - 360.0 * F32(turns)) }

  without_turns(heading_deg, extra_turns(heading_deg, measured))
}

fn without_turns(heading_deg: F32, turns: Int) -> F32 { heading_deg - 360.0 * F32(turns) }

fn rough_turns(heading_deg: F32, measured: Bounds) -> Int {
  ((heading_deg - measured.middle()) / 360.0 + 0.5).floor().to_int_clamped(-(1 << 40), 1 << 40)
}

// Returns how many whole turns `nearest_heading` takes off.
pub fn extra_turns(heading_deg: F32, measured: Bounds) -> Int {
  turns = rough_turns(heading_deg, measured)
  if measured.has(without_turns(heading_deg, turns)) { return turns }

  // If the bounds span about a whole turn, rounding can choose the wrong end of them.
  if measured.has(without_turns(heading_deg, turns - 1)) { return turns - 1 }
  if measured.has(without_turns(heading_deg, turns + 1)) { return turns + 1 }
  turns
}

// If any number of whole turns would bring a heading within its bounds, it's brought within them.
// This covers a car that spins up to 2,700 times.
pub proof fn finds_any_match(heading_deg: F32, measured: Bounds, turns: Int) {
  require heading_deg.abs() <= 1e6 and measured.is_within(-720.0, 720.0)
  require -10_000 <= turns <= 10_000
  require is_between(heading_deg - 360.0 * F32(turns), measured)

  claim is_between(nearest_heading(heading_deg, measured), measured)

  // If the rough count is two or more from a match, the bounds are so wide that it matches too.
  spec rough = rough_turns(heading_deg, measured)
  rough_turns_are_near(heading_deg, measured)
  turns_round_little(heading_deg, turns)
  turns_round_little(heading_deg, rough)
  prove if turns >= rough + 2 { F64(turns) >= F64(rough) + 1.9 }
  prove if turns <= rough - 2 { F64(turns) <= F64(rough) - 1.9 }
  prove if turns >= rough + 2 { measured.has(without_turns(heading_deg, rough)) }
  prove if turns <= rough - 2 { measured.has(without_turns(heading_deg, rough)) }
}

proof fn rough_turns_are_near(heading_deg: F32, measured: Bounds) {
  require heading_deg.abs() <= 1e6 and measured.is_within(-720.0, 720.0)

  spec turns = rough_turns(heading_deg, measured)
  claim -3000 <= turns <= 3000
  claim (F64(heading_deg) - F64(measured.middle()) - 360.0 * F64(turns)).abs() <= 181.0
}

proof fn turns_round_little(heading_deg: F32, turns: Int) {
  require heading_deg.abs() <= 1e6 and -10_000 <= turns <= 10_000

  spec exact = F64(heading_deg) - 360.0 * F64(turns)
  claim (F64(without_turns(heading_deg, turns)) - exact).abs() <= 1.0
}

// Says whether the pose meets the bounds on x, y and heading.
pub fn bounds_met(rest: Rest, pose: Pose) -> [Bool; 3] {
  [
    rest.x_m.has(pose.x_m),
    rest.y_m.has(pose.y_m),
    rest.heading_deg.has(nearest_heading(pose.heading_deg, rest.heading_deg)),
  ]
}

pub fn judge(scene: Scene, stops: [Pose; 2]?) -> Verdict {
  claim (result is :fits) == (stops is some(poses) and stops_within(scene, poses))

  poses = stops else return :no_impact
  first = bounds_met(scene.cars[0].rest, poses[0])
  second = bounds_met(scene.cars[1].rest, poses[1])
  met = [first[0], first[1], first[2], second[0], second[1], second[2]]
  missed = met.find(false) else return :fits
  if met.count(is_met => not is_met) == 1 { :misses_one(missed) } else { :misses_several }
}

// Returns true if a version whose cars stop at `poses` meets every bound, before and after.
pub fn accepts(scene: Scene, version: Version, poses: [Pose; 2]) -> Bool {
  version.starts_within(scene) and judge(scene, poses) is :fits
}

spec fn is_between(value: F32, bounds: Bounds) -> Bool { bounds.low <= value <= bounds.high }

spec fn stops_at(pose: Pose, rest: Rest) -> Bool {
  is_between(pose.x_m, rest.x_m)
    and is_between(pose.y_m, rest.y_m)
    and is_between(nearest_heading(pose.heading_deg, rest.heading_deg), rest.heading_deg)
}

pub spec fn stops_within(scene: Scene, poses: [Pose; 2]) -> Bool {
  stops_at(poses[0], scene.cars[0].rest) and stops_at(poses[1], scene.cars[1].rest)
}

// Returns the verdicts on `count` versions, from the one numbered `first`.
pub fn verdicts(scene: Scene, seed: u64, first: Size, count: Size) -> List<Verdict> {
  List.filled_by(count, at => judge(scene, rests(scene, versions.draw(scene, seed, first + at))))
}

// The numbers of the versions that fit, and how many of the others there are, by reason.
pub data Tally {
  fits: List<Size> = [],
  no_impact: Size = 0,
  misses_one: [Size; 6] = [0; 6],
  misses_several: Size = 0,
}

pub spec fn Tally.rejected(self) -> Int { @no_impact + total(@misses_one) + @misses_several }

pub spec fn total(counts: [Size; 6]) -> Int {
  counts[0] + counts[1] + counts[2] + counts[3] + counts[4] + counts[5]
}

// It accounts for `count` versions from the one numbered `first`. Its fits are among those, in
// order, and none is there twice.
pub spec fn Tally.covers(self, first: Int, count: Int) -> Bool {
  @fits.size + @rejected() == count
    and (every number in @fits { first <= number < first + count })
    and every i in 1..@fits.size { @fits[i - 1] < @fits[i] }
}

pub fn Tally.add(edit self, number: Size, verdict: Verdict) {
  claim @fits == if verdict is :fits { old @fits + [number] } else { old @fits }
  claim @rejected() == (old self).rejected() + Int(verdict is not :fits)

  match verdict {
    :fits => @fits.push(number)
    :no_impact => @no_impact += 1
    :misses_one(bound) => @misses_one[bound] += 1
    :misses_several => @misses_several += 1
  }
}

pub fn Tally.append(edit self, later: Tally) {
  claim @fits == old @fits + later.fits and @rejected() == (old self).rejected() + later.rejected()

  @fits.extend(later.fits)
  @no_impact += later.no_impact
  for bound in 0..6 { @misses_one[bound] += later.misses_one[bound] }
  @misses_several += later.misses_several
}

pub fn tally(scene: Scene, seed: u64, first: Size, count: Size) -> Tally {
  var found = Tally {}
  for at, verdict in verdicts(scene, seed, first, count) { found.add(first + at, verdict) }
  found
}
