test "a circle leaves out the cells that only drain into it" {
  expect find([1, 4, none, 1, 3]) == [1, 4, 3]
}

test "ways that meet make no circle" { expect find([1, 2, none, 1, 3]) is none }

test "of all the courses of five cells, just those that trap water have a circle" {
  for code in 0..Int(6).pow(5) {
    digits = List.filled_by(5, cell => code / Int(6).pow(cell) % 6)
    courses = digits.map(digit => if digit < 5 { some(digit) } else { none })
    var on_land: List<Int> = [0, 1, 2, 3, 4]
    for _ in 0..5 { on_land = on_land.filter_map(cell => courses[cell]) }

    expect (find(courses) is none) == on_land.is_empty()
    circle = find(courses) else continue
    expect circle.filter_map(cell => courses[cell]) == circle[1..] + [circle[0]]
  }
}
