// A picture of the whole globe, with longitude across it and latitude up it.

import tectonics { Place }

pub data Color { red: F64, green: F64, blue: F64 }

pub fn color(hex: u32) -> Color {
  Color { red: F64(hex >> 16), green: F64((hex >> 8) & 255), blue: F64(hex & 255) }
}

pub fn Color.mix(self, other: Color, share: F64) -> Color {
  Color {
    red: @red + (other.red - @red) * share,
    green: @green + (other.green - @green) * share,
    blue: @blue + (other.blue - @blue) * share,
  }
}

// The rows go from south to north, as a BMP file's do.
pub type Picture { width: Size, height: Size, pixels: List<Color> }

pub fn paint<E>(height: Size, color_at: fn(Place) -> Color fails E) -> Picture fails E {
  width = 2 * height
  degrees = 180.0 / F64(height)
  pixels = List.filled_by(width * height, at => {
    latitude = (F64(at / width) + 0.5) * degrees - 90.0
    color_at(Place { latitude, longitude: (F64(at % width) + 0.5) * degrees - 180.0 })
  })

  Picture { width, height, pixels }
}

// Joins each place to the next by the shorter way around the globe.
pub fn Picture.draw_line(edit self, line: [Place], ink: Color) {
  pixels_per_degree = F64(@height) / 180.0
  for at in 1..line.size {
    start = line[at - 1]
    north = line[at].latitude - start.latitude
    east = (line[at].longitude - start.longitude + 180.0).floor_mod(360.0) - 180.0
    dots = 1 + (north.hypot(east) * pixels_per_degree).to_int_clamped(0, @width)
    for dot in 0..=dots {
      along = F64(dot) / F64(dots)
      y = (start.latitude + north * along + 90.0) * pixels_per_degree
      x = (start.longitude + east * along + 180.0).floor_mod(360.0) * pixels_per_degree
      @pixels[y.to_int_clamped(0, @height - 1) * @width + x.to_int_clamped(0, @width - 1)] = ink
    }
  }
}

// Returns a BMP file with 32 bits for each pixel.
pub fn Picture.bmp(self) -> List<u8> {
  header_size = 54
  var file = copy "BM".bytes
  for field in [header_size + 4 * @pixels.size, 0, header_size, 40, @width, @height] {
    file.put_le32(u32(field))
  }

  file.put_le16(1)
  file.put_le16(32)
  file.grow_to(header_size, 0)
  for pixel in @pixels {
    for level in [pixel.blue, pixel.green, pixel.red, 255.0] {
      file.push(u8(level.to_int_clamped(0, 255)))
    }
  }

  file
}
