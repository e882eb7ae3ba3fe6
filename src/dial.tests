import ./film { Window }

test "the hand and its count step together, and the hand starts over after a turn" {
  outcome = run.simulate(Design {})
  window = Window { from: 58_000_000, to: 61_000_000 }
  svg = draw(Design {}, film.shoot(outcome, window), Projector { window, slowdown: 1.0 }).xml()
  expect svg.contains(`<g class="hand" transform="rotate(348)">`)
  expect svg.contains(`values="348;354;0;6"`)

  counts = svg.lines().filter(line => line.contains(`class="count"`))
  expect counts.size == 4
  for at, line in counts {
    expect line.contains(">{58 + at}</text>") and line.contains(`opacity="1"`) == (at == 0)
  }
}
