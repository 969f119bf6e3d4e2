// The accepted versions of both kinds, as one list that begins with the usual ones.
import ./scene { CarIndex, Scene }
import ./search { Findings, Fit }
import ./slide { Pose }
import ./steering/steering { Steered, SteeredFit }
import ./versions { Name, Version }

pub data Fits { usual: [Fit] = [], steered: [SteeredFit] = [], is_homed_in: Bool = false }
  where is_homed_in or steered.is_empty()

// A fit of either kind, with all of its values.
pub data NamedFit { name: Name, version: Version, rests: [Pose; 2] }

// `steered` is none without homing in.
pub fn Fits.of(findings: Findings, steered: Steered?) -> Fits {
  claim identical(result.usual, findings.fits[..]) and result.is_homed_in == (steered is not none)
  claim if steered is some(more) { identical(result.steered, more.fits[..]) }

  more = steered else return Fits { usual: findings.fits }
  Fits { usual: findings.fits, steered: more.fits, is_homed_in: true }
}

pub fn Fits.size(self) -> Int { @usual.size + @steered.size }
pub fn Fits.is_empty(self) -> Bool { @size() == 0 }

pub fn Fits.speed_at(self, at: Size, car: CarIndex) -> F32 {
  if at < @usual.size { return @usual[at].speeds_kmh[car] }
  @steered[at - @usual.size].version.cars[car].speed_kmh
}

// The ranges' claims go by `size` and `speed_at`. Those give each fit of either kind just once.
pub proof fn lists_both_kinds(fits: Fits, car: CarIndex) {
  claim fits.size() == fits.usual.size + fits.steered.size
  claim every at, fit in fits.usual { identical(fits.speed_at(at, car), fit.speeds_kmh[car]) }
  claim every at, fit in fits.steered {
    identical(fits.speed_at(fits.usual.size + at, car), fit.version.cars[car].speed_kmh)
  }
}

pub fn Fits.named(self, scene: Scene, seed: u64, at: Size) -> NamedFit {
  if @usual.get(at) is some(fit) {
    return NamedFit {
      name: Name { number: fit.number },
      version: fit.version(scene, seed),
      rests: fit.rests,
    }
  }

  SteeredFit { version, rests } = @steered[at - @usual.size]
  NamedFit { name: Name { number: at - @usual.size + 1, is_steered: true }, version, rests }
}
