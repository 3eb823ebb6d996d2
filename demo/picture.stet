// A picture of the whole globe, with longitude across it and latitude up it.

import tectonics { Place }

pub data Color { red: F64, green: F64, blue: F64 }

pub fn color(hex: u32) -> Color {
  Color { red: F64(hex >> 16), green: F64((hex >> 8) & 255), blue: F64(hex & 255) }
}

pub fn Color.mix(self, other: Color, share: F64) -> Color {
  Color {
    red: @red + (other.red - @red) * share,
    green: @green + (other.green - @green) * share,
    blue: @blue + (other.blue - @blue) * share,
  }
}

// A color as it's saved, in a sixth of the room: a byte each for blue, green, red and opacity.
type Pixel = [u8; 4]

fn Color.pixel(self) -> Pixel { [byte_of(@blue), byte_of(@green), byte_of(@red), 255] }

fn byte_of(level: F64) -> u8 { u8(level.to_int_clamped(0, 255)) }

// The rows go from south to north, as a BMP file's do.
pub type Picture { width: Size, height: Size, pixels: List<Pixel> }

pub fn paint<E>(height: Size, color_at: fn(Place) -> Color fails E) -> Picture fails E {
  width = 2 * height
  pixels = List.filled_by(width * height, at => color_at(middle_of(at, height)).pixel())
  Picture { width, height, pixels }
}

// Leaves a pixel as it is where `color_at` gives none.
pub fn Picture.paint_over<E>(edit self, color_at: fn(Place) -> Color? fails E) fails E {
  for at in 0..@pixels.size {
    if color_at(middle_of(at, @height)) is some(ink) { @pixels[at] = ink.pixel() }
  }
}

// Returns the place at the middle of the pixel with this position in `pixels`.
fn middle_of(at: Int, height: Size) -> Place {
  (width, degrees) = (2 * height, 180.0 / F64(height))
  Place {
    latitude: (F64(at / width) + 0.5) * degrees - 90.0,
    longitude: (F64(at % width) + 0.5) * degrees - 180.0,
  }
}

// Joins each place to the next by the shorter way around the globe. The line is never less than a
// pixel wide, and also covers those whose middles are within `radius` pixels of it.
pub fn Picture.draw_line(edit self, line: [Place], ink: Color, radius: F64 = 0.0) {
  pixel = ink.pixel()
  pixels_per_degree = F64(@height) / 180.0
  for at in 1..line.size {
    start = line[at - 1]
    north = line[at].latitude - start.latitude
    east = (line[at].longitude - start.longitude + 180.0).floor_mod(360.0) - 180.0
    dots = 1 + (north.hypot(east) * pixels_per_degree).to_int_clamped(0, @width)
    for dot in 0..=dots {
      along = F64(dot) / F64(dots)
      y = (start.latitude + north * along + 90.0) * pixels_per_degree
      x = (start.longitude + east * along + 180.0).floor_mod(360.0) * pixels_per_degree
      @pixels[y.to_int_clamped(0, @height - 1) * @width + x.to_int_clamped(0, @width - 1)] = pixel
      @draw_disk(x, y, radius, pixel)
    }
  }
}

fn Picture.draw_disk(edit self, x: F64, y: F64, radius: F64, pixel: Pixel) {
  reach = radius.ceil().to_int_clamped(0, @width)
  (middle_column, middle_row) = (x.to_int_clamped(0, @width), y.to_int_clamped(0, @height))
  for row in max(middle_row - reach, 0)..=min(middle_row + reach, @height - 1) {
    for column in middle_column - reach..=middle_column + reach {
      if (F64(column) + 0.5 - x).hypot(F64(row) + 0.5 - y) < radius {
        @pixels[row * @width + column.floor_mod(@width)] = pixel
      }
    }
  }
}

// Returns a BMP file with 32 bits for each pixel.
pub fn Picture.bmp(self) -> List<u8> {
  header_size = 54
  var file = copy "BM".bytes
  for field in [header_size + 4 * @pixels.size, 0, header_size, 40, @width, @height] {
    file.put_le32(u32(field))
  }

  file.put_le16(1)
  file.put_le16(32)
  file.grow_to(header_size, 0)
  file.reserve(4 * @pixels.size)
  for pixel in @pixels { file.extend(pixel) }
  file
}
