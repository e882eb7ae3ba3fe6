import ./film { Window }
import ./samples { worn_clock }

const window = Window { from: 11_000_000, to: 13_000_000 }
const projector = Projector { window, slowdown: 1.0 }

test "just one lamp is lit at any time" {
  shown = film.shoot(run.simulate(worn_clock), window)
  lit = Phase.all.flat_map(phase => intervals(shown, span => span.phase == phase))
  for time in window.from..window.to by 997 {
    expect lit.count(((start, end)) => start <= time < (end else window.to)) == 1
  }

  expect lamps(shown, projector).text().count(`<g opacity="1">`) == 1
}

test "the strip names the phases, times the beats and points to the skips" {
  outcome = run.simulate(worn_clock)
  svg = strip(outcome, film.shoot(outcome, window), projector).xml()
  expect svg.contains(">locked<") and svg.contains(">pushing<") and svg.contains(`class="dropping"`)
  expect svg.contains(">0.657 s<") and svg.contains(">0.309 s<")
  expect svg.count(">skips<") == 2 and svg.contains(">tooth 30<") and svg.contains(">tooth 8<")
}
