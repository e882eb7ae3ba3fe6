import ./design { Anchor, Face, Pendulum, Wear, Wheel }

fn with_faces(face: Face) -> Design { Design { anchor: Anchor { entry: face, exit: face } } }

test "a healthy clock ticks evenly, once a second" {
  run = simulate(Design {})
  expect run.verdict() == :even and run.ending == :settled
  expect run.last_beats().size == 60
  expect run.last_beats().all(beat => 999_000 < beat.length < 1_002_000)
  expect run.ledger.releases.size == run.length / 1_000_000 and run.knocks.is_empty()
}

test "without friction, the swing is what the drive's work can keep up" {
  run = simulate(Design { friction: 0.0 })

  // At each beat, the drive pushes a tooth along 1.4 mm of face, and the air takes pi / Q of the
  // pendulum's energy.
  energy = 0.08 * 0.0014 * 200.0 / pi
  swing = (2.0 * energy / (0.3 * 9.80665 * 0.994)).sqrt().to_degrees()
  expect run.reach.swing().is_near(swing, 0.02 * swing)
}

test "a tilted catch limps by as much as the geometry says" {
  run = simulate(Design { anchor: Anchor { tilt_degrees: 0.6 } })
  expect run.verdict() == :limps

  // The faces let go when the pendulum is at 1.3 - 0.6 and at -1.3 - 0.6 degrees.
  share = ((1.9 / run.reach.swing()).asin() - (0.7 / run.reach.swing()).asin()) / pi
  expect F64(run.limp()?.mean else 0).is_near(share * 10_000.0, 30.0)
}

test "a weak drive lets the swing die until a face no longer lets go" {
  run = simulate(Design { drive_newtons: 0.01 })
  expect run.verdict() == :stops and run.ledger.releases.size > 100
  expect Side.all.any(side => run.reach.withdrawal(side) < 1.3)
}

test "a clock that dies slowly isn't taken for one that has settled" {
  set_time_limit(120s)
  run = simulate(Design { drive_newtons: 0.001, pendulum: Pendulum { quality: 2000.0 } })
  expect run.verdict() == :stops and seconds(run.length) > 1000.0
}

test "faces too wide to leave any drop jam the clock" {
  run = simulate(with_faces(Face { width_mm: 2.1 }))
  expect run.verdict() == :stops and not run.knocks.is_empty()
}

test "a worn tooth skips on every turn, and the count gains just what was logged" {
  run = simulate(Design { wheel: Wheel { worn: [Wear { tooth: 7, shorter_mm: 1.0 }] } })
  expect run.verdict() == :skips
  skips = run.ledger.skips()
  expect skips.size >= run.ledger.releases.size / 60
  expect run.ledger.releases.size - skips.size == run.length / 1_000_000
}

test "a wheel that the faces never reach runs away, and every tooth is logged" {
  run = simulate(with_faces(Face { depth_degrees: -5.0 }))
  expect run.verdict() == :skips and run.ending == :ran_away
  expect run.ledger.skips().size == 60 and run.ticks.is_empty()
}

test "the first tooth is no skip, even if the wheel is too slow to follow the face out" {
  clock = Design {
    ..with_faces(Face { recoil_degrees: 40.0 }),
    wheel: Wheel { inertia_grams: 15_000.0 },
  }

  first = simulate(clock).ledger.releases[0]
  expect first.tooth == 1 and not first.is_skip
}
