// Answers whether some version fits with one car at certain speeds.
import ./bounds { Bounds }
import ./fits { Fit }
import ./scene { CarIndex, Scene }
import ./search
import ./steering/steering
import ./versions { Version }

// As the user asks it, such as "Sedan=0 to 50".
pub data Question { name: Text, speeds: Text }

pub Question is Shown {
  fn text(self) -> Text { "{@name}={@speeds}" }
}

pub Question is FromText {
  misfit = `must be NAME=SPEEDS, such as "Sedan=0 to 50"`

  fn read(text: Str) -> Question? {
    (name, some(speeds)) = text.cut_last('=') else return none

    // There's only one `misfit`, so `overlap` gives the reasons for the other mistakes.
    _ = Bounds.parse(speeds) catch mistake {
      if mistake is :unreadable { return none }
    }

    Question { name, speeds }
  }
}

pub data Unanswerable { message: Text }

// The speeds that are both asked about and in the scene.
pub data Overlap { car: CarIndex, speeds_kmh: Bounds }

pub fn Question.overlap(self, scene: Scene) -> Overlap {
  claim if succeeds {
    scene.cars[result.car].name == @name
      and Bounds.parse(@speeds) returns asked
      and every speed: F32 {
        result.speeds_kmh.has(speed)
          == (asked.has(speed) and scene.cars[result.car].speed_kmh.has(speed))
      }
  }

  asked = Bounds.parse(@speeds) catch mistake {
    fail Unanswerable { message: "--could: {mistake.message}" }
  }

  car = scene.cars.find_where(each => each.name == @name)
    else fail Unanswerable { message: "the scene has no car named \"{@name}\"" }
  stated = scene.cars[car].speed_kmh
  (low, high) = (max(stated.low, asked.low), min(stated.high, asked.high))
  if low > high {
    fail Unanswerable {
      message: "there's no overlap between {asked} km/h and the scene's {stated} km/h for {@name}",
    }
  }

  Overlap { car, speeds_kmh: Bounds { low, high } }
}

fn Overlap.narrow(self, take scene: Scene) -> Scene {
  scene.cars[@car].speed_kmh = @speeds_kmh
  scene
}

// These take next to no time, and often hold a fit.
const first_tries = 1000

fn first_fit(scene: Scene, seed: u64, tries: Size) -> Version? {
  search.search(scene, seed, tries).fits.first().map(fit => fit.version(scene, seed))
}

// Returns one fit at these speeds, if it finds any. Steering usually finds one far sooner than a
// long search does, so that comes last.
pub fn Overlap.answer(self, scene: Scene, seed: u64, tries: Size?) -> Fit? {
  claim if result is some(fit) {
    fit.meets_every_bound(scene) and @speeds_kmh.has(fit.version.cars[@car].speed_kmh)
  }

  // No answer that steering can give waits for a long search.
  claim before search.search(_, _, count) { count <= 1000 or steering.find returned none }
  claim before search.default_tries(_, _) { steering.find returned none }

  // It only gives up once all the tries and steering have found nothing, at just these speeds.
  claim if result is none {
    last search.search(searched, drawn_from, count) returned found
      and found.fits.is_empty()
      and last steering.find(steered_in, steered_from, rounds) returned none
      and identical((searched, steered_in), (@narrow(scene), @narrow(scene)))
      and (drawn_from, steered_from, rounds) == (seed, seed, steering.usual_rounds)
      and if tries is some(given) {
        count == given
      } else {
        last search.default_tries(piloted, _) returned usual
          and identical(piloted, searched)
          and count == usual
      }
  }

  narrowed = @narrow(scene)
  version = first_fit(narrowed, seed, min(tries else first_tries, first_tries))
    else steering.find(narrowed, seed)
    else try first_fit(narrowed, seed, tries else search.default_tries(narrowed, seed))
  if not version.starts_within(narrowed) {
    panic("a fit is outside the speeds that were asked about")
  }

  steering.confirm(scene, version)
}
