// Labels what the wheel is doing: lamps for the moment, and a strip for the whole film.
import markup
import ./animation { Projector, number }
import ./beats
import ./design { Side }
import ./film { Film }
import ./motion { Phase }
import ./report
import ./run { Run }
import ./timing { Micros, seconds }
import ./track { Span }

table meaning(phase: Phase) -> Str {
  :locked   => "a face holds the tooth"
  :pushing  => "the tooth drives the pendulum"
  :dropping => "nothing holds the wheel"
}

fn intervals(film: Film, is_wanted: fn(Span) -> Bool) -> List<(Micros, Micros?)> {
  var found = List<(Micros, Micros?)>()
  for at, span in film.spans {
    if is_wanted(span) { found.push((span.start, film.spans.get(at + 1)?.start)) }
  }

  found
}

// One lamp for each phase, in a panel of 250 by 296.
pub fn lamps(film: Film, projector: Projector) -> Html {
  var drawn = List<Html>()
  for row, phase in Phase.all {
    words: Html = """
      <text class="lamp" x="113" y="31">{phase.label}</text><text class="small" x="113" y="53">{meaning(phase)}</text>
      """
    lit: Html = """
      <rect class="{phase.name}" width="226" height="72" rx="8"/><g class="lit">{words}</g>
      """
    drawn.push("""
      <g transform="translate(12 {38 + 84 * row})"><rect class="paper" width="226" height="72" rx="8"/>
      <rect class="{phase.name}" x="10" y="17" width="14" height="14" rx="7"/><g class="unlit">{words}</g>
      {projector.showing(intervals(film, span => span.phase == phase), lit)}</g>
      """)
  }

  "<text class=\"heading\" x=\"12\" y=\"23\">Phase</text>{drawn}"
}

// Names the phase beside a close view's heading, while a tooth is on that face.
pub fn badges(film: Film, projector: Projector, side: Side) -> List<Html> {
  [Phase.locked, Phase.pushing].map(phase => {
    badge: Html = """
      <rect class="{phase.name}" x="166" y="7" width="76" height="22" rx="11"/><text class="small lit" x="204" y="22">{phase.label}</text>
      """
    projector.showing(intervals(film, span => span.phase == phase and span.side == side), badge)
  })
}

const strip_width = 1100.0

fn place(projector: Projector, time: Micros) -> F64 { projector.share(seconds(time)) * strip_width }

// The phases from left to right, with the beats above them and the skips below.
pub fn strip(run: Run, film: Film, projector: Projector) -> Html {
  var drawn = List<Html>()
  for at, span in film.spans {
    left = place(projector, span.start)
    width = place(projector, film.span_end(at)) - left
    drawn.push(
      "<rect class=\"{span.phase.name}\" x=\"{number(left)}\" y=\"56\" width=\"{number(width)}\" height=\"36\"/>"
    )
    if width > 7.0 * F64(span.phase.label.size) {
      drawn.push(
        "<text class=\"small lit\" x=\"{number(left + width / 2.0)}\" y=\"78\">{span.phase.label}</text>"
      )
    }
  }

  playhead: Html = `<path class="playhead" d="M0 50V98"/>`
  "{drawn}{beat_marks(run, film, projector)}{skip_marks(film, projector)}{projector.sweeping(strip_width, playhead)}"
}

fn beat_marks(run: Run, film: Film, projector: Projector) -> List<Html> {
  ticks = run.ticks.filter(tick => film.window.from <= tick.time <= film.window.to)
  has_room = ticks.size <= 24
  var drawn = List<Html>()
  for tick in ticks {
    x = number(place(projector, tick.time))
    drawn.push("<path class=\"mark\" d=\"M{x} 30V56\"/>")
    sound = if tick.side == :entry { "tick" } else { "tock" }
    if has_room {
      drawn.push("<text class=\"small\" x=\"{x}\" y=\"24\">{sound}</text>")
    }
  }

  for beat in beats.between(ticks) {
    left = place(projector, beat.start)
    right = place(projector, beat.start + beat.length)
    if right - left > 60.0 {
      drawn.push(
        "<text class=\"small\" x=\"{number((left + right) / 2.0)}\" y=\"47\">{report.time(beat.length)}</text>"
      )
    }
  }

  drawn
}

// Every skip has a pointer, and those with room have a caption too.
fn skip_marks(film: Film, projector: Projector) -> List<Html> {
  var drawn = List<Html>(), captioned = -F64.infinity()
  for skip in film.hand.moves.filter(move => move.is_skip) {
    x = place(projector, skip.time)
    drawn.push("<path class=\"skip\" d=\"M{number(x)} 94l6 12h-12z\"/>")
    if x - captioned > 56.0 {
      drawn.push("""
        <g class="small skip" transform="translate({number(x)} 120)"><text>tooth {skip.tooth}</text><text y="14">skips</text></g>
        """)
      captioned = x
    }
  }

  drawn
}
