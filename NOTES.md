# Notes

## Open questions about the spec
- **What does "limits the answer most" mean?** It's taken to be the measurement whose uncertainty
  accounts for most of the spread of the speeds, so the one most worth measuring again. It could
  also mean the bound that rules out most versions, so the report counts those too.
- **What does an uncertainty mean?** It's taken as a hard bound, and not as a standard deviation.
  Every value inside it is tried equally often, and no value outside it is ever accepted.
- **Which physics?** The spec names none. The program uses one instant impact between two rigid
  bodies, and then four tires for each car on a flat road. An expert should review that model
  before a report goes to court.

## Rules that must always hold
1. Every accepted version meets all the stated measurement bounds when the plain version replays it.
2. Tried, accepted and rejected counts add up exactly, and tried is the number that I asked for.
3. When nothing fits, the report says so and gives no speeds. No bound is ever loosened for me.
4. The fast search never throws away a version that the plain version would accept.
5. The speed range that I'm given covers every accepted version, and both its ends come from one.
6. The cars obey physics: an impact keeps momentum, and neither it nor a slide adds energy.
7. The same scene, seed and number of tries give the same report, on any number of cores.
