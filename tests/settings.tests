// Which settings are accepted, and how much land they ask for.

import tectonics { Settings }
import ./planets { earthlike, start }
import ./refusals { refusal_of }

test "settings out of range are refused" {
  expect start(Settings { ..earthlike, resolution: each(0, -1, 20_725) }, 1) fails :resolution(_)
  expect start(Settings { ..earthlike, plate_count: each(0, 1443) }, 1) fails :plate_count(_)
  expect start(
    Settings { ..earthlike, land_share: each(-0.1, 1.1, F64.nan()) },
    1,
  ) fails :land_share(_)
}

test "a refusal says which setting was wrong" {
  for (settings, message) in [
    (
      Settings { ..earthlike, resolution: 20_725 },
      "the resolution has to be from 1 to 20724, not 20725",
    ),
    (
      Settings { ..earthlike, plate_count: 1443 },
      "the plate count has to be from 1 to the number of cells, not 1443",
    ),
    (Settings { ..earthlike, land_share: 1.5 }, "the share of land has to be from 0 to 1, not 1.5"),
  ] {
    expect refusal_of(() => settings.land_count()) == message
  }
}

test "a share can ask for any number of land cells" {
  for wanted in 0..=1442 {
    expect Settings { ..earthlike, land_share: F64(wanted) / 1442.0 }.land_count() == wanted
  }

  expect Settings { ..earthlike, land_share: 0.25 }.land_count() == 361  // 360.5
  expect Settings { ..earthlike, land_share: 0.1 }.land_count() == 144   // 144.2
}
