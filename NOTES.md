# Notes

## Open questions about the spec
- **What does an uncertainty mean?** It's taken as a hard bound, and not as a standard deviation.
  Every value inside it is tried equally often, and no value outside it is ever accepted.
- **Which physics?** The spec names none. The program uses one instant impact between two rigid
  bodies, and then four tires for each car on a flat road. An expert should review that model
  before a report goes to court, and these two points first:
  - A rolling wheel has its full drag only while it rolls straight. At 20° of slip it has about a
    quarter. If it kept its drag, the example's cars would typically stop 0.6 and 0.8 m from where they
    do, and the hatchback would face 15° differently. That's more than the example's uncertainties.
  - Steps of 10 ms are coarse for a violent spin. The example's fits end within 2 cm and 0.3° of a far
    finer simulation, but a small car that's spun at about 3 turns a second can be 2 m and 16° out.
    The report doesn't warn of that. Shorter steps would slow the search in proportion.
- **Should `--csv report.txt > report.txt` be refused?** The saved file now replaces the printed
  report, and the program exits with 0. To notice that, it would need leave to look at /dev/stdout.

## Rules that must always hold
1. Every accepted version meets all the stated measurement bounds when the plain version replays it.
2. Tried, accepted and rejected counts add up exactly, and tried is the number that I asked for.
   Each version is counted once.
3. When nothing fits, the report says so and gives no speeds. No bound is ever loosened for me.
4. The fast search never throws away a version that the plain version would accept.
5. The speed range that I'm given covers every accepted version, and both its ends come from one.
6. The cars obey physics: an impact keeps momentum, and neither it nor a slide adds energy.
7. The same scene, seed and number of tries give the same report, on any number of cores.
8. If the same versions fit, I get the same ranking, however wide I wrote the rests' bounds.
9. A measurement that has the same value in every fit is never listed as limiting the answer.

## Other rules that a user would notice
- A scene's numbers and the simulation are in single precision, which is about seven digits.
- A value outside its physical range is refused, with that range. So are an unknown field, a contact
  point outside its car, and a wheelbase or a track under a third of the car's size.
- A rest heading matches after any number of whole turns.
- A rolling wheel's drag counts as no more than the road's grip.
- A car has stopped once it's slower than 2 cm/s, counting its spin.
- A version is rejected as "the cars don't collide" if they aren't closing along the impact's
  direction, or if that direction doesn't lead from the first car's center toward the second's.
- Without `--tries`, a pilot of 50,000 versions picks a number that should give about 100,000 fits, up
  to 50 million. The pilot's versions are the first of the search, and are counted once.
- Printed speed ranges are rounded outward, to 0.1 km/h.
- The report warns if the fits come within a tenth of their range of an end of the searched speeds,
  unless that end is 0. It also warns if fewer than 100 versions fit, and then ranks no measurements.
- If several gaps between the fits' angles are the widest, the ranking's order starts after the one
  that ends first, going counterclockwise from west. West itself comes first.
- The ranking counts the fits' rest headings as one value if they'd all meet one exact heading that a
  scene could state. With whole turns and rounding, those can differ by up to 0.00006°.
- If a replay or the audit of a sample finds the search at fault, the program stops with no report.
- When nothing fits, `--csv` saves just the header and `--svg` just the measured places, so that no
  earlier answer is left in those files. An output may not replace the scene or the other output.
  That's refused before the search, unless both name one new file, which then gets the CSV.
- `--replay` needs the search's `--seed`, which the report gives if it isn't the default. It saves no
  files, and exits with 1 if its version is rejected.
