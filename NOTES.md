# Notes

## Open questions about the spec
- **Should the ranking ignore differences that are only rounding?** It goes by the order of the values,
  however close they are. Take an exactly head-on crash, with exact headings of 0° and 180°, an exact
  impact y and direction, and both contacts exactly on the center line. Rounding moves each rest
  sideways by under a thousandth of a millimeter, and further at higher speeds, so a "rest y" can come
  first though no survey could measure it. Ignoring that needs a least difference that counts, such as
  1 mm and 0.01°, and the ticket gave none.

## Rules that must always hold
1. Every accepted version meets all the stated measurement bounds when the plain version replays it.
2. Tried, accepted and rejected counts add up exactly, and tried is the number that I asked for.
   Each version is counted once.
3. When nothing fits, the report says so and gives no speeds. No bound is ever loosened for me.
4. The fast search never throws away a version that the plain version would accept.
5. The speed range that I'm given covers every accepted version, and both its ends come from one.
6. The cars obey physics: an impact keeps momentum, and neither it nor a slide adds energy.
7. The same scene, seed and number of tries give the same report, on any number of cores.
8. If the same versions fit, I get the same ranking, however wide I wrote the rests' bounds.
9. A measurement that has the same value in every fit is never listed as limiting the answer.

## Other rules that a user would notice
- A scene's numbers and the simulation are in single precision, which is about seven digits.
- A value outside its physical range is refused, with that range. So are an unknown field, a contact
  point outside its car, and a wheelbase or a track under a third of the car's size.
- A rest heading matches after any number of whole turns.
- A rolling wheel's drag counts as no more than the road's grip.
- A car has stopped once it's slower than 2 cm/s, counting its spin.
- A version is rejected as "the cars don't collide" if they aren't closing along the impact's
  direction, or if that direction doesn't lead from the first car's center toward the second's.
- Without `--tries`, a pilot of 50,000 versions picks a number that should give about 100,000 fits, up
  to 50 million. The pilot's versions are the first of the search, and are counted once.
- Printed speed ranges are rounded outward, to 0.1 km/h.
- The report warns if the fits come within a tenth of their range of an end of the searched speeds,
  unless that end is 0. It also warns if fewer than 100 versions fit, and then ranks no measurements.
- If several gaps between the fits' angles are the widest, the ranking's order starts after the one
  that ends first, going counterclockwise from west. West itself comes first.
- The ranking counts the fits' rest headings as one value if they'd all meet one exact heading that a
  scene could state. With whole turns and rounding, those can differ by up to 0.00006°.
- If a replay or the audit of a sample finds the search at fault, the program stops with no report.
- When nothing fits, `--csv` saves just the header and `--svg` just the measured places, so that no
  earlier answer is left in those files. An output may not replace the scene or the other output.
  That's refused before the search, unless both name one new file, which then gets the CSV.
- `--replay` needs the search's `--seed`, which the report gives if it isn't the default. It saves no
  files, and exits with 1 if its version is rejected.
