test "the hand and its count step together, and the hand starts over after a turn" {
  outcome = run.simulate(Design {})
  window = Window { from: 58_000_000, to: 61_000_000 }
  svg = draw(Design {}, film.shoot(outcome, window), Projector { window, slowdown: 1.0 }).xml()
  expect svg.contains(`<g class="hand" transform="rotate(348)">`)
  expect svg.contains(`values="348;354;0;6"`)

  counts = svg.lines().filter(line => line.contains(`class="count"`))
  expect counts.size == 4
  for at, line in counts {
    expect line.contains(">{58 + at}</text>") and line.contains(`opacity="1"`) == (at == 0)
  }
}

test "two teeth that are released at once move the hand by two" {
  var ledger = tally.Tally(Design {}, 0.0, []).ledger
  for time in [10, 20, 20, 30, 31] { ledger.record(time, :entry, 1, false, false) }
  outcome = Run { ..run.simulate(Design { drive_newtons: 0.0 }), ledger }
  expect readings(film.shoot(outcome, Window { from: 10, to: 30 })) == [
    Reading { from: 10, until: 20, count: 1 },
    Reading { from: 20, until: 20, count: 2 },
    Reading { from: 20, until: 30, count: 3 },
    Reading { from: 30, until: none, count: 4 },
  ]
}
