// Simulates the versions that steering chooses, by the plain version, and counts every one.
import /src/plain
import /src/scene { Scene }
import /src/versions { Values, Version }
import ./offsets { Offsets, Turns }

// A version whose cars collide, and how far they stop from the middles of their bounds.
pub data Trial { values: Values, offsets_without_turns: Offsets, turns: Turns, fits: Bool }

pub type Trials {
  pub readonly tried: Size = 0,
  pub readonly accepted: List<Version> = [],
  pub readonly rejected: Size = 0,
  // The steps of all their slides, which stand in for a clock that's the same on any machine.
  pub readonly steps: Size = 0,
}
  claim @tried == @accepted.size + @rejected

pub fn Trials.new() -> Trials { Trials {} }

// Returns none if the cars don't collide.
pub fn Trials.attempt(edit self, scene: Scene, values: Values) -> Trial? {
  claim @tried == old @tried + 1

  version = Version.of(values)
  @tried += 1
  (rests, steps) = plain.rests_and_steps(scene, version) else {
    @rejected += 1
    return none
  }

  @steps += steps
  fits = plain.accepts(scene, version, rests)
  if fits { @accepted.push(version) } else { @rejected += 1 }
  Trial {
    values,
    offsets_without_turns: offsets.without_turns(scene, version, rests),
    turns: offsets.turns_of(scene, rests),
    fits,
  }
}

pub fn Trials.append(edit self, later: Trials) {
  claim @tried == old @tried + later.tried

  @tried += later.tried
  @accepted.extend(later.accepted)
  @rejected += later.rejected
  @steps += later.steps
}
