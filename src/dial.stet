// Draws the hand and the count of released teeth, in a panel of 250 by 296.
import markup
import math { tau }
import ./animation { Projector, number }
import ./design { Design }
import ./film { Film }
import ./outline { at_bearing }
import ./run { seconds }
import ./tally { Micros }

// The count from a time until the next reading.
data Reading { time: Micros, count: Int }

fn readings(film: Film) -> List<Reading> {
  var all: List<Reading> = [Reading { time: film.window.from, count: film.hand.start }]
  for at, move in film.hand.moves {
    all.push(Reading { time: move.time, count: film.hand.start + at + 1 })
  }

  all
}

// There's a mark for each release in a turn of the wheel, which is two for each tooth.
pub fn draw(design: Design, film: Film, projector: Projector) -> Html {
  marks = 2 * design.wheel.teeth
  shown = readings(film)
  keys =
    shown.map(reading => (seconds(reading.time), F64(reading.count % marks) * 360.0 / F64(marks)))
  hand: Html = `<path class="needle" d="M-3.5 20L0 -94L3.5 20Z"/>`

  var counts = List<Html>()
  for at, reading in shown {
    label: Html = "<text class=\"count\" x=\"125\" y=\"280\">{reading.count}</text>"
    counts.push(projector.showing([(reading.time, shown.get(at + 1)?.time)], label))
  }

  """
    <text class="heading" x="12" y="23">Teeth released</text>
    <g transform="translate(125 144)">
    <circle class="dial" r="104"/>{scale(marks)}
    {projector.turning("hand", :jump, keys, hand)}<circle class="pin" r="6"/>
    </g>
    {counts}
    """
}

fn scale(marks: Int) -> List<Html> {
  spacing = if marks <= 80 { 5 } else if marks <= 160 { 10 } else { 20 }
  var drawn = List<Html>()
  for mark in 0..marks {
    bearing = tau * F64(mark) / F64(marks)
    is_major = mark % spacing == 0
    inner = at_bearing(if is_major { 89.0 } else { 95.0 }, bearing)
    outer = at_bearing(101.0, bearing)
    drawn.push(
      "<path class=\"mark\" d=\"M{number(inner.x)} {number(inner.y)}L{number(outer.x)} {number(outer.y)}\"/>"
    )

    // A number that's just short of a full turn would run into the 0.
    if is_major and 2 * (marks - mark) > spacing {
      at = at_bearing(76.0, bearing)
      drawn.push(
        "<text class=\"small\" x=\"{number(at.x)}\" y=\"{number(at.y + 4.0)}\">{mark}</text>"
      )
    }
  }

  drawn
}
