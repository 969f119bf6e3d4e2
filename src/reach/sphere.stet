// Finds a number that something can't exceed anywhere on the sphere of motions.
//
// The sphere is seen through the faces of a cube. Three faces are enough, since reversing a motion
// only reverses its force.
import /src/lanes/group { Lanes, lane_count }
import ./tires { Patches }

type Axis = Int where 0 <= it < 3

// A square on the face that `axis` points to, and a bound on the value in it.
type Square { axis: Axis, x: F32, y: F32, side: F32, depth: Size, bound: F32 }

// Returns one of the 16 squares that this one is cut into.
fn Square.part(self, index: Int, bound: F32) -> Square {
  side = @side / 4.0
  (x, y) = (@x + side * F32(index % 4), @y + side * F32(index / 4))
  Square { axis: @axis, x, y, side, depth: @depth + 1, bound }
}

simd fn Square.patches(self) -> Patches {
  var patches = Patches {}
  side = @side / 4.0
  corner = side * 0.7072 + 1e-6  // from a part's center, with room for rounding
  for k in 0..lane_count {
    (x, y) = (@x + side * (F32(k & 3) + 0.5), @y + side * (F32(k >> 2) + 0.5))
    length = (x * x + y * y + 1.0).sqrt()
    patches.forward[k] = (if @axis == 0 { 1.0 } else { x }) / length
    patches.left[k] = (if @axis == 0 { x } else if @axis == 1 { 1.0 } else { y }) / length
    patches.spin[k] = (if @axis == 2 { 1.0 } else { y }) / length
    patches.radius[k] = corner / (length - corner)
  }

  patches
}

// `bounds` gives a bound on the value in each of some patches. The worst are cut up, at most
// `depth` times over, to get a tighter one. `tolerance` is how much may be added to save work.
pub fn upper_bound(depth: Size, tolerance: F32, bounds: fn(Patches) -> Lanes) -> F32 {
  var found = tolerance, squares = List<Square>()
  for axis in 0..3 {
    squares.push(Square { axis, x: -1.0, y: -1.0, side: 2.0, depth: 0, bound: F32.infinity() })
  }

  while squares.pop() is some(square) {
    if square.bound <= found { continue }
    if square.depth == depth {
      found = square.bound + tolerance
      continue
    }

    first = squares.size
    for index, bound in bounds(square.patches()) {
      if bound <= found { continue }
      squares.push(square.part(index, if bound.is_nan() { F32.infinity() } else { bound }))
    }

    squares[first..].sort_by(part => part.bound)  // The worst goes first, and lets others off.
  }

  found
}
