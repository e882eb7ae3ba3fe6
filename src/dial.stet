// Draws the hand and the count of released teeth, in a panel of 250 by 296.
import markup
import math { tau }
import ./animation { Projector, number }
import ./design { Design }
import ./film { Film, Window }
import ./outline { at_bearing }
import ./run { Run }
import ./tally { Release, are_in_order }
import ./timing { Micros, seconds }

// The count that's shown from one time until another, or if there's none, until the film ends.
data Reading { from: Micros, until: Micros?, count: Int }

spec fn is_showing(reading: Reading, time: Int) -> Bool {
  reading.from <= time and (reading.until is none or reading.until is some(end) and time < end)
}

// At every moment of a film, the dial has just one reading, and that's how many teeth have been
// released.
pub proof fn shows_the_count(outcome: Run, window: Window, time: Micros) {
  require window.from <= time <= window.to

  spec released = outcome.ledger.releases.count(release => release.time <= time)
  claim if film.shoot(outcome, window) returns shot {
    if readings(shot) returns shown {
      (every reading in shown { is_showing(reading, time) == (reading.count == released) })
        and shown[0].count <= released < shown[0].count + shown.size
        and every at, reading in shown { reading.count == shown[0].count + at }
    }
  }
}

// The moves that have been made by some time are the first so many.
proof fn count_in_order(moves: [Release], time: Int) {
  require are_in_order(moves)

  claim every at, move in moves {
    (move.time <= time) == (at < moves.count(each => each.time <= time))
  }

  if moves.size > 0 { count_in_order(moves[..moves.size - 1], time) }
}

fn readings(film: Film) -> List<Reading> {
  // The needle jumps at the start of each reading, so that has to be where the last one ends.
  claim result.size > 0 and result[0].from == film.window.from
  claim every at in 1..result.size { result[at - 1].until == result[at].from }
  claim result.size == film.hand.moves.size + 1
  claim every at, reading in result { reading.count == film.hand.start + at }
  claim every time in film.window.from..=film.window.to {
    every at, reading in result {
      is_showing(reading, time) == (at == film.hand.moves.count(move => move.time <= time))
    }
  } by {
    count_in_order(film.hand.moves, time)
  }

  moves = film.hand.moves
  List.filled_by(moves.size + 1, at => Reading {
    from: moves.get(at - 1)?.time else film.window.from,
    until: moves.get(at)?.time,
    count: film.hand.start + at,
  })
}

// There's a mark for each release in a turn of the wheel.
pub fn draw(design: Design, film: Film, projector: Projector) -> Html {
  marks = design.beats_per_turn()
  shown = readings(film)
  keys =
    shown.map(reading => (seconds(reading.from), F64(reading.count % marks) * 360.0 / F64(marks)))
  hand: Html = `<path class="needle" d="M-3.5 20L0 -94L3.5 20Z"/>`

  var counts = List<Html>()
  for reading in shown {
    label: Html = "<text class=\"count\" x=\"125\" y=\"280\">{reading.count}</text>"
    counts.push(projector.showing([(reading.from, reading.until)], label))
  }

  """
    <text class="heading" x="12" y="23">Teeth released</text>
    <g transform="translate(125 144)">
    <circle class="dial" r="104"/>{scale(marks)}
    {projector.turning("hand", :jump, keys, hand)}<circle class="pin" r="6"/>
    </g>
    {counts}
    """
}

fn scale(marks: Int) -> List<Html> {
  spacing = if marks <= 80 { 5 } else if marks <= 160 { 10 } else { 20 }
  var drawn = List<Html>()
  for mark in 0..marks {
    bearing = tau * F64(mark) / F64(marks)
    is_major = mark % spacing == 0
    inner = at_bearing(if is_major { 89.0 } else { 95.0 }, bearing)
    outer = at_bearing(101.0, bearing)
    drawn.push(
      "<path class=\"mark\" d=\"M{number(inner.x)} {number(inner.y)}L{number(outer.x)} {number(outer.y)}\"/>"
    )

    // A number that's just short of a full turn would run into the 0.
    if is_major and 2 * (marks - mark) > spacing {
      at = at_bearing(76.0, bearing)
      drawn.push(
        "<text class=\"small\" x=\"{number(at.x)}\" y=\"{number(at.y + 4.0)}\">{mark}</text>"
      )
    }
  }

  drawn
}
