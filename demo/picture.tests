test "a line over the date line goes off one side and comes back on the other" {
  var map = paint(18, _ => color(0))
  map.draw_line(
    [Place { latitude: -85.0, longitude: 165.0 }, Place { latitude: -85.0, longitude: -175.0 }],
    color(1),
  )
  inked = List.filled_by(map.pixels.size, at => at).filter(at => map.pixels[at] == color(1).pixel())
  expect inked == [0, 34, 35]
}

test "a bold line spreads over the date line, but not past a pole" {
  var map = paint(18, _ => color(0))
  spot = Place { latitude: -85.0, longitude: 175.0 }
  map.draw_line([spot, spot], color(1), 1.2)
  inked = List.filled_by(map.pixels.size, at => at).filter(at => map.pixels[at] == color(1).pixel())
  expect inked == [0, 34, 35, 71]
}

test "a file has all 24 bits of each color" (red: u8, green: u8, blue: u8) {
  ink = Color { red: F64(red), green: F64(green), blue: F64(blue) }
  expect paint(1, _ => ink).bmp()[54..] == [blue, green, red, 255, blue, green, red, 255]
}
