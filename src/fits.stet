// The accepted versions. The usual search draws its fits at random, and homing in steers to others.
import ./plain
import ./scene { CarIndex, Scene }
import ./search { Findings }
import ./slide { Pose }
import ./steering/steering { Steered }
import ./versions { Name, Version }

// An accepted version, and where the plain version stops its cars.
pub data Fit { version: Version, rests: [Pose; 2] }

// It starts within every bound, and the plain version stops its cars within every bound.
pub spec fn Fit.meets_every_bound(self, scene: Scene) -> Bool {
  @version.starts_within(scene)
    and plain.rests(scene, @version) is some(rests)
    and identical(rests, @rests)
    and plain.stops_within(scene, rests)
}

// How the usual search keeps a fit, since it can find millions. Only the speeds at impact are kept
// of its version, which can be drawn again from its number.
pub data PackedFit { number: Size, speeds_kmh: [F32; 2], rests: [Pose; 2] }

pub fn PackedFit.version(self, scene: Scene, seed: u64) -> Version {
  versions.draw(scene, seed, @number)
}

// The fits of both kinds, as one list that begins with the usual ones.
pub data Fits { usual: [PackedFit] = [], steered: [Fit] = [], is_homed_in: Bool = false }
  where is_homed_in or steered.is_empty()

// `steered` is none without homing in.
pub fn Fits.of(findings: Findings, steered: Steered?) -> Fits {
  claim identical(result.usual, findings.fits[..]) and result.is_homed_in == (steered is not none)
  claim if steered is some(more) { identical(result.steered, more.fits[..]) }

  more = steered else return Fits { usual: findings.fits }
  Fits { usual: findings.fits, steered: more.fits, is_homed_in: true }
}

pub fn Fits.size(self) -> Int { @usual.size + @steered.size }
pub fn Fits.is_empty(self) -> Bool { @size() == 0 }

pub fn Fits.impact_kmh(self, at: Size, car: CarIndex) -> F32 {
  if at < @usual.size { return @usual[at].speeds_kmh[car] }
  @steered[at - @usual.size].version.cars[car].speed_kmh
}

// The ranges' claims go by `size` and `impact_kmh`. Those give each fit of either kind just once.
pub proof fn lists_both_kinds(fits: Fits, car: CarIndex) {
  claim fits.size() == fits.usual.size + fits.steered.size
  claim every at, fit in fits.usual { identical(fits.impact_kmh(at, car), fit.speeds_kmh[car]) }
  claim every at, fit in fits.steered {
    identical(fits.impact_kmh(fits.usual.size + at, car), fit.version.cars[car].speed_kmh)
  }
}

pub fn Fits.fit_at(self, scene: Scene, seed: u64, at: Size) -> Fit {
  packed = @usual.get(at) else return @steered[at - @usual.size]
  Fit { version: packed.version(scene, seed), rests: packed.rests }
}

pub fn Fits.name_at(self, at: Size) -> Name {
  if @usual.get(at) is some(packed) { return Name { number: packed.number } }
  Name { number: at - @usual.size + 1, is_steered: true }
}
