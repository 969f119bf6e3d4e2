# Notes

## Open questions about the spec
None.

## Rules that must always hold
1. Every accepted version, steered or not, meets all the stated measurement bounds when the plain
   version replays it, also from its saved row.
2. Tried, accepted and rejected counts add up exactly, and tried is the number that I asked for.
   Each version is counted once. Steered versions have their own counts, which add up too.
3. When nothing fits, the report says so and gives no speeds. No bound is ever loosened for me.
4. The fast search never throws away a version that the plain version would accept.
5. The speed range that I'm given covers every accepted version, and both its ends come from one.
6. The cars obey physics: an impact keeps momentum, and neither it nor a slide adds energy.
7. The same scene, seed and options give the same output, on any number of cores.
8. If the same versions fit, I get the same ranking, however wide I wrote the rests' bounds.
9. A measurement that has the same value in every fit is never listed as limiting the answer. Nor is
   a length that spans under 1 mm among the fits, or an angle that spans under 0.01°.
10. Homing in never narrows a full range, and never changes the usual search's fits, counts or ranking.
11. `--could` says YES only for a version that fits the scene at one of the speeds that I asked about.
    It says NOTHING FITS only after all the tries, and steering.
12. Skid marks never change which versions fit, the rest of the report, the CSV, the picture or a replay.

## Other rules that a user would notice
- A scene's numbers and the simulation are in single precision, which is about seven digits.
- A value outside its physical range is refused, with that range. So are an unknown field, a contact
  point outside its car, and a wheelbase or a track under a third of the car's size.
- A rest heading matches after any number of whole turns.
- A rolling wheel's drag counts as no more than the road's grip.
- A car has stopped once it's slower than 2 cm/s, counting its spin.
- A version is rejected as "the cars don't collide" if they aren't closing along the impact's
  direction, or if that direction doesn't lead from the first car's center toward the second's.
- Without `--tries`, a pilot of 50,000 versions picks a number that should give about 100,000 fits, up
  to 50 million. The pilot's versions are the first of the search, and are counted once.
- Printed speed ranges are rounded outward, to 0.1 km/h.
- The report warns if the fits come within a tenth of their range of an end of the searched speeds,
  even if that end is 0. The warnings go by car, low end first, and an exact speed gets none.
- If fewer than 100 of the usual versions fit, the report ranks no measurements, and without
  `--home-in` it warns of that.
- If several gaps between the fits' angles are the widest, the ranking's order starts after the one
  that ends first, going counterclockwise from west. West itself comes first.
- An angle's span among the fits is the shortest arc that holds them all, whatever their whole turns.
- If a replay or the audit of a sample finds the search at fault, the program stops with no report.
- When nothing fits, `--csv` saves just the header and `--svg` just the measured places, so that no
  earlier answer is left in those files. An output may not replace the scene or the other output.
  That's refused before the search, unless both name one new file, which then gets the CSV.
- Without `--from`, `--replay` needs the search's `--seed`, which the report gives if it isn't the
  default. It saves no files, and exits with 1 if its version is rejected.
- Every version that steering simulates counts as tried. Only the accepted ones get names, so S1, S2
  and so on have no gaps. In the CSV they follow the usual fits.
- Steering stops after a fixed amount of work, and never by the clock. Its starting values stay a
  hundred-thousandth of their bounds' width inside them, where single precision allows.
- If nothing fits with `--home-in`, the hint doesn't suggest it again, and the clue is the usual search's.
- `--could` names its version S1 even if the usual search found it. It always steers if it has to, so
  `--home-in` adds nothing to it. Speeds that share just one end with the scene's overlap there.
- Any uncertainty below 0 is refused, even one that's too small to change its value.
- Only `--could` is refused if it's given twice. Any other option takes its last value.
- `--from` refuses a file if any row is malformed, and not just the one that's replayed. A row needs a
  version's name, 25 cells and a number for each starting value. Its rests' cells may hold anything.
- The versions behind the ends of a speed before braking needn't be among the report's examples, whose
  slowest and fastest go by the speed at impact.
- A `skid_m` of `null` counts as none. A bad `skid_m` is refused with `--replay` and `--could` too.
