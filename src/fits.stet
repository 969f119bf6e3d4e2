// The accepted versions. The usual search draws its fits at random, and homing in steers to others.
import ./plain
import ./scene { CarIndex, Scene }
import ./slide { Pose }
import ./versions { Name, Version }

// An accepted version, and where the plain version stops its cars.
pub data Fit { version: Version, rests: [Pose; 2] }

// It starts within every bound, and the plain version stops its cars within every bound.
pub spec fn Fit.meets_every_bound(self, scene: Scene) -> Bool {
  @version.starts_within(scene)
    and plain.rests(scene, @version) is some(rests)
    and identical(rests, @rests)
    and plain.stops_within(scene, rests)
}

// How the usual search keeps a fit, since it can find millions. Only the speeds at impact are kept
// of its version, which can be drawn again from its number.
pub data PackedFit { number: Size, speeds_kmh: [F32; 2], rests: [Pose; 2] }

pub fn PackedFit.version(self, scene: Scene, seed: u64) -> Version {
  versions.draw(scene, seed, @number)
}

// The fits of both kinds, as one list that begins with the usual ones.
pub data Fits {
  usual: [PackedFit] = [],
  steered: [Fit]? = none,  // none without homing in, and empty if that found nothing
}

pub fn Fits.is_homed_in(self) -> Bool { @steered is not none }
pub fn Fits.all_steered(self) -> [Fit] { @steered else [] }

pub fn Fits.size(self) -> Int { @usual.size + @all_steered().size }
pub fn Fits.is_empty(self) -> Bool { @size() == 0 }

pub fn Fits.impact_kmh(self, at: Size, car: CarIndex) -> F32 {
  if at < @usual.size { return @usual[at].speeds_kmh[car] }
  @all_steered()[at - @usual.size].version.cars[car].speed_kmh
}

// The ranges' claims go by `size` and `impact_kmh`. Those give each fit of either kind just once.
pub proof fn lists_both_kinds(fits: Fits, car: CarIndex) {
  spec steered = fits.steered else []
  claim fits.size() == fits.usual.size + steered.size
  claim every at, fit in fits.usual { identical(fits.impact_kmh(at, car), fit.speeds_kmh[car]) }
  claim every at, fit in steered {
    identical(fits.impact_kmh(fits.usual.size + at, car), fit.version.cars[car].speed_kmh)
  }
}

pub fn Fits.fit_at(self, scene: Scene, seed: u64, at: Size) -> Fit {
  packed = @usual.get(at) else return @all_steered()[at - @usual.size]
  Fit { version: packed.version(scene, seed), rests: packed.rests }
}

pub fn Fits.name_at(self, at: Size) -> Name {
  if @usual.get(at) is some(packed) { return Name { number: packed.number } }
  Name { number: at - @usual.size + 1, is_steered: true }
}
