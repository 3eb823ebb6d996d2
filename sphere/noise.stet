// Smooth random fields. They're worked out in three dimensions, so the globe has no seam.

import random
import vectors { vec3 }
import ./place { Vector }

pub type Noise { seed: u64, frequency: F64, octaves: Int }

// The widest bumps are about 1 / `frequency` radians across. Each octave adds some half as wide.
pub fn Noise.new(edit rng: random.Rng, frequency: F64, octaves: Int) -> Noise {
  Noise { seed: rng.next(), frequency, octaves }
}

// Returns a value from -1 to 1, which is usually within 0.4 of 0.
pub fn Noise.at(self, point: Vector) -> F64 {
  var position = point * @frequency, weight = 1.0, sum = 0.0, total_weight = 0.0
  for _ in 0..@octaves {
    // The shift keeps the octaves' lattices from lining up with each other or with the equator.
    position += vec3(17.31, 5.73, 11.19)
    sum += weight * @blend_lattice(position)
    total_weight += weight
    position *= 2.0
    weight *= 0.55
  }

  sum / total_weight
}

// Blends the random values at the corners of the unit cube that holds this position.
fn Noise.blend_lattice(self, position: Vector) -> F64 {
  corner = position.map(part => part.floor())
  eased = (position - corner).map(part => part * part * (3.0 - 2.0 * part))
  var sum = 0.0
  for (x, x_weight) in [(corner.x, 1.0 - eased.x), (corner.x + 1.0, eased.x)] {
    x_hash = scramble(@seed ^ x.bits())
    for (y, y_weight) in [(corner.y, 1.0 - eased.y), (corner.y + 1.0, eased.y)] {
      y_hash = scramble(x_hash ^ y.bits())
      for (z, z_weight) in [(corner.z, 1.0 - eased.z), (corner.z + 1.0, eased.z)] {
        value = F64(scramble(y_hash ^ z.bits()) >> 40) / F64(1 << 23) - 1.0
        sum += x_weight * y_weight * z_weight * value
      }
    }
  }

  sum
}

// MurmurHash3's finalizer.
fn scramble(bits: u64) -> u64 {
  once = (bits ^ (bits >> 33)) *% 0xff51_afd7_ed55_8ccd
  twice = (once ^ (once >> 33)) *% 0xc4ce_b9fe_1a85_ec53
  twice ^ (twice >> 33)
}
