# Notes

## Open questions about the spec
None.

## Rules that must always hold
1. Every accepted version, steered or not, meets all the stated measurement bounds when the plain
   version replays it, also from its saved row.
2. Tried, accepted and rejected counts add up exactly, and tried is the number that I asked for.
   Each version is counted once. Steered versions have their own counts, which add up too.
3. When nothing fits, the report says so and gives no speeds. No bound is ever loosened for me.
4. The fast search never throws away a version that the plain version would accept.
5. The speed range that I'm given covers every accepted version, and both its ends come from one.
   Homing in can only widen it, and never changes the usual search's fits, counts or ranking.
6. The cars obey physics: an impact keeps momentum, and neither it nor a slide adds energy.
7. The same scene, seed and options give the same output, on any number of cores.
8. The ranking goes by the values in the fits, however wide I wrote the rests' bounds. It never lists
   a measurement that has the same value in every fit, a length that spans under 1 mm among them, or
   an angle that spans under 0.01°.
9. `--could` says YES only for a version that fits the scene at one of the speeds that I asked about.
   It says NOTHING FITS only after all the tries, and steering.
10. Skid marks never change which versions fit, the rest of the report, the CSV, the picture or a replay.

## Other rules that a user would notice
The scene and the model:
- A scene's numbers and the simulation are in single precision, which is about seven digits.
- A value outside its physical range is refused, with that range. So are an unknown field, a contact
  point outside its car, and a wheelbase or a track under a third of the car's size.
- A `skid_m` of `null` counts as none. A bad `skid_m` is refused with `--replay` and `--could` too.
- A rolling wheel's drag counts as no more than the road's grip.
- A car has stopped once it's slower than 2 cm/s, counting its spin.
- A version is rejected as "the cars don't collide" if they aren't closing along the impact's
  direction, or if that direction doesn't lead from the first car's center toward the second's.

The search and its report:
- Without `--tries`, a pilot of 50,000 versions picks a number that should give about 100,000 fits.
  The pilot's versions are the first of the search.
- The fits are near an end of the searched speeds if they come within a tenth of their own range of it.
  Those warnings go by car, low end first.
- Without `--home-in`, the report warns if fewer than 100 versions fit.
- The slowest and fastest examples go by the speed at impact, even for a car with skid marks.
- In the ranking, an angle's span is the shortest arc that holds all its values. If several gaps between
  them are the widest, their order starts after the one that ends first, going counterclockwise from
  west. West itself comes first.
- A steered version's starting values stay a hundred-thousandth of their bounds' width inside them,
  where single precision allows.
- If nothing fits with `--home-in`, the hint doesn't suggest it again, and the clue is the usual search's.

The options and the files:
- An option other than `--could` takes its last value if it's given twice.
- `--could` always steers if it has to, so `--home-in` adds nothing to it. Speeds that share just one
  end with the scene's overlap there.
- In the CSV, steered fits follow the usual ones.
- When nothing fits, `--csv` saves just the header and `--svg` just the measured places, so that no
  earlier answer is left in those files.
- An output may not replace the scene or the other output. That's refused before the search, unless
  both name one new file, which then gets the CSV.
- Without `--from`, `--replay` needs the search's `--seed`, which the report gives if it isn't the
  default. It saves no files, and exits with 1 if its version is rejected.
- A saved row is malformed unless it has a version's name, 25 cells and a number for each starting
  value. Its rests' cells may hold anything.
