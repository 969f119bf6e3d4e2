import ./samples

fn range(low: F32, high: F32) -> Bounds { Bounds { low, high } }

test "unsorted speeds from 0 to 80, for each car" {
  fits = List.filled_by(81, i => samples.fit_with_speeds(i, F32((i * 7 + 3) % 81), F32(-i)))
  expect summarize(Fits { usual: fits }, 0)
    == Speeds { all: range(0.0, 80.0), middle: Middle { range: range(2.0, 78.0), median: 40.0 } }
  expect summarize(Fits { usual: fits }, 1).all == range(-80.0, 0.0)
}

test "one fit gives a range of one speed, and two have their median between them" {
  fits = [samples.fit_with_speeds(0, 50.0, 5.0), samples.fit_with_speeds(1, 40.0, 5.0)]
  expect summarize(Fits { usual: fits[..1] }, 0).all == range(50.0, 50.0)
  expect summarize(Fits { usual: fits }, 0)
    == Speeds { all: range(40.0, 50.0), middle: Middle { range: range(40.0, 50.0), median: 45.0 } }
  expect extremes(Fits { usual: fits }, 1) == (0, 0)
}

test "fits that run up against the searched range" {
  speeds = Speeds { all: range(0.5, 20.5), middle: none }
  expect speeds.ends_reached(range(-2.0, 30.0)).is_empty()
  expect speeds.ends_reached(range(0.0, 30.0)) == [0.0]
  expect speeds.ends_reached(range(0.0, 21.0)) == [0.0, 21.0]
  expect speeds.ends_reached(range(0.25, 21.0)) == [0.25, 21.0]
}

test "steered fits widen the full range, and leave the middle to 100 or more usual ones" {
  usual = List.filled_by(each(99, 100), i => samples.fit_with_speeds(i, F32(i + 10), 5.0))
  steered = List.filled_by(500, i => samples.steered_with_speeds(F32(i + 50), 4.0))
  fits = Fits { usual, steered }
  expect summarize(fits, 0).all == range(10.0, 549.0) and summarize(fits, 1).all == range(4.0, 5.0)
  expect summarize(fits, 0).middle
    == if usual.size == 100 { Middle { range: range(12.0, 107.0), median: 59.5 } } else { none }
}
