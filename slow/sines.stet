// Tries the glance's sine and cosine on every angle that two of a scene's can differ by. That's 2.3
// billion, and it's what the proof in src/lanes/glance.stet takes for granted.
import parallel
import /src/lanes/glance

const part_size = 1 << 20

// Returns how many are out, of the angles in one part and their opposites.
simd fn count_wrong(part: Int) -> Int {
  var wrong = [u32(0); 16]
  for first in part * part_size..(part + 1) * part_size by 16 {
    for k in 0..16 {
      degrees = min(F32.from_bits(u32.wrap(first + k)), 1440.0)
      wrong[k] +%= u32(not glance.has_near_sines(degrees))
      wrong[k] +%= u32(not glance.has_near_sines(-degrees))
    }
  }

  wrong.sum(count => Int(count))
}

fn main() -> u8 {
  parts = Int(F32(1440).bits()) / part_size + 1
  wrong = parallel.filled_by(parts, count_wrong).sum()
  Console.print("{wrong} angles are out")
  if wrong == 0 { 0 } else { 1 }
}
