# Reviews

## 2027-01-09, after the ticket on skid marks
**I found no bug.** These all gave the right answer, or a clear refusal:
- 83 crashes built from known speeds: rear-end, head-on, side and glancing, with parked cars, buses and
  ice. With `--home-in`, every range held the known speed. Each range before braking matched a separate
  calculation from the CSV, and two rows of each CSV replayed as fits.
- 812 scenes from all that a file allows, with their rests put around version 0's. None panicked or lost
  that version. `test/drawn_scenes.sh 7000 1500` lost no fit in 6 million versions of new scenes.
- A separate simulation of the example's crash, in steps of 0.2 ms. Its rests are within 2 cm and 0.2°.
- `skid_m` at and past its limits and in odd spellings, odd names, exact speeds and rests, `--could` at
  the ends of a range, one try, and one core against four.
- Files cut short, doubled, piped in, with a BOM or CR LF, or reached through links, and lost output.

### For the owner to decide
README.md or NOTES.md names each of these gaps, so I don't count them as bugs. The worst is first.

1. **`--home-in` can fall 70 km/h short, with only its usual caution.** In this glancing crash, A rolls on
   for 120 m. The report gives A 25.9 to 80.3 km/h and B 0.0 to 48.5, with no warning. With `--seed 3` it
   gives both cars up to 150.0, and its version with A at 150 replays as a fit. Seeds 2 and 4 give A up to
   136.7 and 112.6. README.md speaks of missing "a small, separate group of fits", which doesn't suggest
   that much. Should the report warn when its ends are this unsettled?

       {"grip": "0.75 +- 0.08",
        "impact": {"x_m": "0.2 +- 0.3", "y_m": "0 +- 0.3", "direction_deg": "183 +- 10"},
        "cars": [
         {"name": "A", "mass_kg": "2380 +- 70", "length_m": 5.5, "width_m": 2, "locked_wheels": [],
          "heading_deg": "121 +- 3", "contact": {"forward_m": "2.2 +- 0.1", "left_m": "-0.35 +- 0.08"},
          "rest": {"x_m": "16.4 +- 1", "y_m": "119.8 +- 1", "heading_deg": "82 +- 15"}},
         {"name": "B", "mass_kg": "1370 +- 40", "length_m": 4.5, "width_m": 1.8,
          "locked_wheels": ["front_left", "front_right", "rear_left", "rear_right"],
          "heading_deg": "304 +- 3", "contact": {"forward_m": "1.3 +- 0.1", "left_m": "0.75 +- 0.07"},
          "rest": {"x_m": "-1.8 +- 1", "y_m": "0 +- 1", "heading_deg": "303 +- 15"}}]}

   Of 21 of my crashes that I ran with two seeds and `-n 1000`, six had an end move by 3.5 km/h or more.
   The four scenes in slow/day gave the same ends with three seeds.
   `--could "A=90 to 150"` does say YES here, but it can miss too. In three of my crashes it said NOTHING
   FITS for speeds that reached 3.5 km/h or more into the range that `--home-in` gave with seed 1 or 2.
2. **Nothing warns that a car may have been reversing.** Give the example the rests (13.35, -3.19, 346.7°)
   and (13.43, 0.91, 357.1°), to 0.5 m and 10°. They come from the Hatchback backing at 4 km/h. With
   `--home-in` it gets 0.0 to 5.8 km/h and no warning, since an end of 0 never has one. Searching
   `"-30 to 90"` gives -15.3 to 5.8, and raises the Sedan's top from 79.5 to 81.5.
3. **`--csv r.txt > r.txt` loses the report, and exits with 0.** README.md says not to do it.

The other named gaps did little harm where I tried them:
- Steering doesn't aim at the ends before braking. But with 14 or 60 m of marks on the example's cars,
  homing in again with the grip fixed at either of its ends reached no further.
- Rests from tires that keep their drag moved the ends of the example's ranges by up to 1.3 km/h.
- On ice, with free-rolling cars and rests known only to 20 m, a run with `--home-in` took 110 s.
