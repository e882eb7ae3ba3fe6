// SVG's animation elements, timed to a film that loops.
import markup
import ./film { Window }
import ./timing { Micros, seconds }

pub data Projector { window: Window, slowdown: F64 }

// Five places of a millimeter or a degree are far finer than the least tolerance.
pub fn number(value: F64) -> Text { (value.round_to(5) + 0.0).without_exponent() }

// How far through the film a time is, from 0 to 1.
pub fn Projector.share(self, at_seconds: F64) -> F64 {
  (at_seconds - seconds(@window.from)) / (seconds(@window.to) - seconds(@window.from))
}

pub table Change | opening: Literal {
  turn           | `animateTransform attributeName="transform" type="rotate"`
  slide          | `animateTransform attributeName="transform" type="translate"`
  jump           | `animateTransform attributeName="transform" type="rotate" calcMode="discrete"`
  show           | `animate attributeName="opacity" calcMode="discrete"`
}

// A time in seconds, and the value that's animated.
pub type Key = (F64, F64)

// Html's templates take no data in an animation's attributes. Only numbers go in here.
fn Projector.animate(self, change: Change, keys: [Key]) -> Html {
  duration = number(seconds(@window.to - @window.from) * @slowdown)
  times = keys.map(key => @share(key.0).round_to(10).without_exponent()).join(";")
  values = keys.map(key => number(key.1)).join(";")
  markup.any_html(
    "<{change.opening} dur=\"{duration}s\" repeatCount=\"indefinite\" keyTimes=\"{times}\" values=\"{values}\"/>"
  )
}

// Turns `content` about the origin, by degrees. A viewer that doesn't animate shows the first key.
pub fn Projector.turning(self, name: Literal, change: Change, keys: [Key], content: Html) -> Html {
  require keys.size > 0, change is :turn | :jump

  "<g class=\"{name}\" transform=\"rotate({number(keys[0].1)})\">{@animate(change, keys)}{content}</g>\n"
}

// Shows `content` only from the start of each interval until its end, or if it has none, until the
// film ends. The intervals are in order.
pub fn Projector.showing(self, intervals: [(Micros, Micros?)], content: Html) -> Html {
  is_shown_first = intervals.first()?.0 == @window.from
  var keys: List<Key> = if is_shown_first { [] } else { [(seconds(@window.from), 0.0)] }
  for (start, end) in intervals {
    keys.push((seconds(start), 1.0))
    if end is some(time) { keys.push((seconds(time), 0.0)) }
  }

  "<g opacity=\"{if is_shown_first { 1 } else { 0 }}\">{@animate(:show, keys)}{content}</g>\n"
}

// Slides `content` this far to the right in the course of the film.
pub fn Projector.sweeping(self, distance: F64, content: Html) -> Html {
  keys = [(seconds(@window.from), 0.0), (seconds(@window.to), distance)]
  "<g>{@animate(:slide, keys)}{content}</g>\n"
}
