// Looks for the tightest shape that's sound on a sample of motions, by the ellipsoid method.
//
// This only proposes a shape. A poor one costs time, and can't change an answer, since
// `Shape.made_sound` has the last word.
import math { pi }
import /src/lanes/group { Lanes, lane_count }
import ./shape { Compass, Shape }
import ./tires { Forces, Patches, Tires }

const terms = 5

type Point = [F32; terms]

// The average size of each of a shape's terms, over the motions and directions that matter most.
// Those point behind the car, since most versions are rejected for going too far.
const typical_terms: Point = [1.0, -0.22, 0.4, 0.2, -0.04]

fn shape_at(point: Point) -> Shape {
  Shape { energy: point[0], drive: point[1], ahead: point[2], spin: point[3], twist: point[4] }
}

// Spreads `count` angles over half a turn, closer together near zero, where a rolling wheel's force
// changes fastest.
fn graded_angle(index: Int, count: Size) -> F32 {
  share = F32(2 * index + 1) / F32(count) - 1.0
  F32(pi) / 2.0 * share * (0.2 + 0.8 * share.abs())
}

type Sample { patches: Patches, forces: Forces }

fn Sample.new(tires: Tires, cap: F32, spin_angle: F32) -> Sample {
  var patches = Patches {}
  for k in 0..lane_count {
    slip_angle = graded_angle(k, lane_count)
    patches.forward[k] = spin_angle.cos() * slip_angle.cos()
    patches.left[k] = spin_angle.cos() * slip_angle.sin()
    patches.spin[k] = spin_angle.sin()
  }

  Sample { patches, forces: tires.forces(patches, cap) }
}

// A wheel that the car is pivoting on can push it any way at all.
fn Sample.of_pivots(tires: Tires, cap: F32) -> Sample {
  var patches = Patches { radius: [1e-4; lane_count] }
  spin = 1.0 / tires.ahead.hypot(tires.aside).hypot(1.0)
  for k in 0..lane_count {
    patches.forward[k] = spin * if k % 2 == 0 { tires.aside } else { -tires.aside }
    patches.left[k] = spin * if k % 4 < 2 { tires.ahead } else { -tires.ahead }
    patches.spin[k] = spin
  }

  Sample { patches, forces: tires.forces(patches, cap) }
}

fn Sample.shortfall(self, tires: Tires, compass: Compass, point: Point) -> F32 {
  var worst = -F32.infinity()
  for found in shape_at(point).shortfall(tires, @patches, @forces, compass) {
    if found > worst { worst = found }
  }

  worst
}

// The best shape is at `center + axes × y`, for some y that's no longer than 1.
type Ellipsoid { center: Point, axes: [Point; terms] }

fn dot(a: Point, b: Point) -> F32 {
  a[0] * b[0] + a[1] * b[1] + a[2] * b[2] + a[3] * b[3] + a[4] * b[4]
}

// Shrinks to the smallest ellipsoid around the half that `slope` points away from.
fn Ellipsoid.cut(edit self, slope: Point) {
  var normal: Point = [0.0; terms]
  for i, axis in @axes { normal[i] = dot(axis, slope) }
  length = dot(normal, normal).sqrt()
  if not length > 0.0 { return }

  n = F32(terms)
  (across, along) = (n / (n * n - 1.0).sqrt(), n / (n + 1.0))
  for term in 0..terms {
    var extent = F32(0)
    for i in 0..terms { extent += @axes[i][term] * normal[i] / length }
    @center[term] -= extent / (n + 1.0)
    for i in 0..terms {
      @axes[i][term] = across * @axes[i][term] + (along - across) * extent * normal[i] / length
    }
  }
}

// Tries `spins` amounts of spin, and makes `cuts` cuts. No coefficient should be over `limit`.
pub fn fit(tires: Tires, cap: F32, limit: F32, spins: Size, cuts: Size) -> Shape {
  var samples = List.filled_by(spins, i => Sample(tires, cap, graded_angle(i, spins)))
  samples.push(Sample.of_pivots(tires, cap))
  compass = Compass(24)
  var ellipsoid = Ellipsoid { center: [0.0; terms], axes: [[0.0; terms]; terms] }
  for i in 0..terms { ellipsoid.axes[i][i] = 2.0 * limit }

  for _ in 0..cuts {
    var worst: Size = 0, shortfall = F32(0)
    for at, sample in samples {
      found = sample.shortfall(tires, compass, ellipsoid.center)
      if found > shortfall { (worst, shortfall) = (at, found) }
    }

    var slope = typical_terms
    if shortfall > 0.0 {
      for term in 0..terms {
        var nudged = copy ellipsoid.center
        nudged[term] += 1e-4 * limit
        slope[term] = samples[worst].shortfall(tires, compass, nudged) - shortfall
      }
    }

    ellipsoid.cut(slope)
  }

  shape_at(ellipsoid.center)
}
