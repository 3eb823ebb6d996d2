const earthlike = Settings { resolution: 12, plate_count: 10, land_share: 0.3 }

fn start(settings: Settings, seed: Int) -> Simulation {
  var rng = random.new(seed)
  Simulation.new(settings, edit rng)
}

test "settings out of range are refused" {
  expect start(Settings { ..earthlike, resolution: each(0, -1, 20_725) }, 1) fails :resolution(_)
  expect start(Settings { ..earthlike, plate_count: each(0, 1443) }, 1) fails :plate_count(_)
  expect start(
    Settings { ..earthlike, land_share: each(-0.1, 1.1, F64.nan()) },
    1,
  ) fails :land_share(_)
}

test "a share can ask for any number of land cells" {
  for wanted in 0..=1442 {
    expect Settings { ..earthlike, land_share: F64(wanted) / 1442.0 }.land_count() == wanted
  }

  expect Settings { ..earthlike, land_share: 0.25 }.land_count() == 361  // 360.5
  expect Settings { ..earthlike, land_share: 0.1 }.land_count() == 144   // 144.2
}

test "a finer grid has much the same plates" {
  seed = each(1, 2, 3)
  var coarse = start(earthlike, seed), fine = start(Settings { ..earthlike, resolution: 24 }, seed)
  for _ in 0..20 {
    coarse.step()
    fine.step()
  }

  var agreed = 0
  for cell, center in coarse.drift.grid.centers {
    agreed += Int(coarse.plate_of(cell) == fine.plate_of(fine.drift.grid.nearest(center)))
  }

  expect agreed * 100 > coarse.cell_count() * 80
}
