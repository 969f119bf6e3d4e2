# Reviews

## 2027-01-09, after the ticket on skid marks
**I found no bug.** These all gave the right answer, or a clear refusal:
- 83 crashes built from known speeds: rear-end, head-on, side and glancing, with parked cars, buses and
  ice. With `--home-in`, every range held the known speed. Each range before braking matched a separate
  calculation from the CSV, and two rows of each CSV replayed as fits.
- 812 scenes from all that a file allows, with their rests put around version 0's. None panicked or lost
  that version. `test/drawn_scenes.sh 7000 1500` lost no fit in 6 million versions of new scenes.
- A separate simulation of the example's crash, in steps of 0.2 ms. Its rests are within 2 cm and 0.2°.
- `skid_m` at and past its limits and in odd spellings, odd names, exact speeds and rests, `--could` at
  the ends of a range, one try, and one core against four.
- Files cut short, doubled, piped in, with a BOM or CR LF, or reached through links, and lost output.

### For the owner to decide
README.md or NOTES.md names each of these gaps, so I don't count them as bugs. The worst is first.

1. **`--home-in` can fall 70 km/h short, with only its usual caution.** In this glancing crash, A rolls on
   for 120 m. The report gives A 25.9 to 80.3 km/h and B 0.0 to 48.5, with no warning. With `--seed 3` it
   gives both cars up to 150.0, and its version with A at 150 replays as a fit. Seeds 2 and 4 give A up to
   136.7 and 112.6. README.md speaks of missing "a small, separate group of fits", which doesn't suggest
   that much. Should the report warn when its ends are this unsettled?

       {"grip": "0.75 +- 0.08",
        "impact": {"x_m": "0.2 +- 0.3", "y_m": "0 +- 0.3", "direction_deg": "183 +- 10"},
        "cars": [
         {"name": "A", "mass_kg": "2380 +- 70", "length_m": 5.5, "width_m": 2, "locked_wheels": [],
          "heading_deg": "121 +- 3", "contact": {"forward_m": "2.2 +- 0.1", "left_m": "-0.35 +- 0.08"},
          "rest": {"x_m": "16.4 +- 1", "y_m": "119.8 +- 1", "heading_deg": "82 +- 15"}},
         {"name": "B", "mass_kg": "1370 +- 40", "length_m": 4.5, "width_m": 1.8,
          "locked_wheels": ["front_left", "front_right", "rear_left", "rear_right"],
          "heading_deg": "304 +- 3", "contact": {"forward_m": "1.3 +- 0.1", "left_m": "0.75 +- 0.07"},
          "rest": {"x_m": "-1.8 +- 1", "y_m": "0 +- 1", "heading_deg": "303 +- 15"}}]}

   Of 21 of my crashes that I ran with two seeds and `-n 1000`, six had an end move by 3.5 km/h or more.
   The four scenes in slow/day gave the same ends with three seeds.
   `--could "A=90 to 150"` does say YES here, but it can miss too. In three of my crashes it said NOTHING
   FITS for speeds that reached 3.5 km/h or more into the range that `--home-in` gave with seed 1 or 2.
2. **Nothing warns that a car may have been reversing.** Give the example the rests (13.35, -3.19, 346.7°)
   and (13.43, 0.91, 357.1°), to 0.5 m and 10°. They come from the Hatchback backing at 4 km/h. With
   `--home-in` it gets 0.0 to 5.8 km/h and no warning, since an end of 0 never has one. Searching
   `"-30 to 90"` gives -15.3 to 5.8, and raises the Sedan's top from 79.5 to 81.5.
3. **`--csv r.txt > r.txt` loses the report, and exits with 0.** README.md says not to do it.

The other named gaps did little harm where I tried them:
- Steering doesn't aim at the ends before braking. But with 14 or 60 m of marks on the example's cars,
  homing in again with the grip fixed at either of its ends reached no further.
- Rests from tires that keep their drag moved the ends of the example's ranges by up to 1.3 km/h.
- On ice, with free-rolling cars and rests known only to 20 m, a run with `--home-in` took 110 s.

## 2027-01-09, a second look, where the review above didn't
**I found no bug.** These all gave the right answer, or a clear refusal:
- The example with its cars swapped, mirrored, moved 1,400 m, and with the Sedan in reverse. With
  `--home-in`, all four give the example's ranges. Also scenes with a rest, a heading, the grip or the
  point of impact given as unknown.
- 14 ordinary scenes at 5 million versions each, against the plain version. Every count is the same, and
  a build without AVX-512 prints the same reports.
- 4.4 billion tries, which is past 2^32. The counts add up, no fit is repeated, and the last one replays.
- The reports of 48 scenes, against a separate calculation from their CSVs: the ranges, the medians, 29
  rankings, and each dot of the picture, read back through its axes. Every example replays as a fit.
- 60 new crashes built from known speeds, with trucks and quad bikes too. `--home-in` covered both
  speeds every time, and `--could` said YES to the first car's known speed, given as one number.
- 720 slides against a separate simulation. 681 end within 10 cm and 1° of it. The worst is below.
- A field given twice, decimal commas, percentages and other odd numbers. Outputs that are pipes, folders
  or hard links to the scene. CSVs with quotes, semicolons or bare CRs, as spreadsheets save them.

### For the owner to decide
The three gaps above still stand. README.md names the first two of these, and none is a bug.

1. **A car with no locked wheel can stop 3.6 m out, with little spin.** README.md's examples of the steps'
   error are a fast spin (2 m) and a locked front wheel (0.9 m), so a reader might think this case safe.
   Here A leaves the impact at 0.2 turns a second, and rolls for 87 m. In steps of 0.1 or 0.02 ms it stops
   at (-4.7, -74.1). `--replay 0` stops it at (-6.7, -71.1), and so rejects the version. The next five
   worst slides had no locked wheel either. The harm was small: with the usual uncertainties put in, the
   two rests gave ranges whose ends differed by up to 1 km/h. Should README.md give this case too?

       {"grip": 0.9, "impact": {"x_m": 0, "y_m": 0, "direction_deg": -6.6, "bounce": 0.17, "friction": 0.97},
        "cars": [
         {"name": "A", "mass_kg": 1970, "length_m": 3.7, "width_m": 1.84, "locked_wheels": [],
          "rolling_drag": 0.034, "speed_kmh": 60.5, "heading_deg": 0,
          "contact": {"forward_m": 1.65, "left_m": -0.75},
          "rest": {"x_m": "-4.7 +- 1", "y_m": "-74.1 +- 1", "heading_deg": "-105 +- 10"}},
         {"name": "B", "mass_kg": 1762, "length_m": 5, "width_m": 1.69, "locked_wheels": ["front_right"],
          "rolling_drag": 0.075, "speed_kmh": 25, "heading_deg": 0.5,
          "contact": {"forward_m": -2.3, "left_m": 0.48},
          "rest": {"x_m": "30.5 +- 1", "y_m": "-3.8 +- 1", "heading_deg": "-14 +- 10"}}]}

2. **`--could` finishes its whole search before it answers or steers,** though one fit is enough. On ice,
   with no locked wheel and a `rolling_drag` of 0.02 or less, two questions took 29 and 46 s. With
   `-n 1000`, each got the same YES in 0.2 s. A usual search of one of those scenes took 87 s, with its
   rests known to 0.5 m. The example took 4 s on this machine.
3. **A second `--could` replaces the first, with no message.** For the example, `--could Sedan=100
   --could Hatchback=35` looks like one question about both cars. It gets a YES and exits with 0, though
   `--could Sedan=100` alone gets NOTHING FITS. The answer does name just the Hatchback. Should a
   second one be refused?
