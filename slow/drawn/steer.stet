// steer FIRST COUNT: homes in on the drawn scenes that have these seeds, without any usual fit, and
// replays each steered fit from its saved row.
import /src/fits { Fits }
import /src/replay
import /src/scene { Scene }
import /src/sheet
import /src/steering/steering { Steered }
import /src/versions { Name }
import ./wild

fn rows_replay(scene: Scene, steered: Steered) -> Bool {
  var saved = List<u8>()
  sheet.write(scene, 1, Fits { steered: steered.fits }, bytes => saved.extend(bytes))
  lines = (saved.utf8() else panic("it isn't text")).lines()
  every number in 1..=steered.fits.size {
    replays(scene, Name { number, is_steered: true }, lines[0], lines[number])
  }
}

fn replays(scene: Scene, name: Name, header: Str, row: Str) -> Bool {
  var finder = sheet.Finder(scene, name)
  {
    finder.add_line(header)
    finder.add_line(row)
    replay.run(scene, finder.finish()).fits()
  } catch _ {
    false
  }
}

fn main() -> u8 {
  [first, count] = Env.args().filter_map(arg => arg.to_int()) else return 2
  var found = 0, fit_count = 0, wrong = 0
  for seed in first..first + count {
    scene = wild.scene(u64(seed))
    steered = steering.home_in(scene, u64(seed), [], rounds: 2)
    found += Int(not steered.fits.is_empty())
    fit_count += steered.fits.size
    if not rows_replay(scene, steered) {
      Console.print("scene {seed} has a steered fit that doesn't replay")
      wrong += 1
    }
  }

  Console.print("{count} scenes, of which {found} gave {fit_count} steered fits")

  // Many of these scenes have exact rests, which hardly any other version meets.
  if wrong == 0 and found > count / 2 { 0 } else { 1 }
}
