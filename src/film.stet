// Picks the stretch of a run to show, and gathers what happens in it.
import ./beats
import ./run { Run }
import ./tally { Ledger, Release, are_in_order }
import ./timing { Micros, micros, seconds }
import ./track { Frame, Span, pose_at }

pub data Window { from: Micros, to: Micros } where 0 <= from < to

pub data Film {
  window: Window,
  frames: List<Frame>,  // The first is at the window's start, and the last at its end.
  spans: List<Span>,    // The first is at the window's start.
  hand: Hand,
}

// The hand starts at a count, and moves on by one at each of these releases.
pub type Hand { pub readonly start: Int, pub readonly moves: List<Release> }
  claim are_in_order(@moves)

pub data PastTheEnd { end: Micros }

pub PastTheEnd is Shown {
  fn text(self) -> LogLine {
    "--from is past the end of the run, at {seconds(@end).round_to(3)} s"
  }
}

// Unless it's told otherwise, this picks four beats around whatever decided the verdict. A window
// ends early if the run does.
pub fn choose_window(run: Run, from: Micros?, length: Micros?) -> Window {
  require (from else 0) >= 0, (length else 1) > 0

  wanted = length else micros(2.0 * run.design.period())
  start = from else max(0, min(highlight(run) - wanted / 2, run.length - wanted))
  if start >= run.length { fail PastTheEnd { end: run.length } }
  Window { from: start, to: min(start + wanted, run.length) }
}

fn highlight(run: Run) -> Micros {
  match run.verdict() {
    :stops => run.ledger.releases.last()?.time else 0
    :skips => run.ledger.skips().first()?.time else run.length
    :even | :limps => worst_beat(run) else run.length
  }
}

// Where the worst pair of the last beats meet.
fn worst_beat(run: Run) -> Micros? {
  last = run.last_beats()
  last[1 + try beats.worst_pair(last)].start
}

pub fn shoot(run: Run, window: Window) -> Film {
  claim result.window == window
  claim every move in result.hand.moves { window.from < move.time <= window.to }

  // At every moment of the film, the hand has moved once for each tooth that's been released.
  claim every time in window.from..=window.to {
    result.hand.start + result.hand.moves.count(move => move.time <= time)
      == run.ledger.releases.count(release => release.time <= time)
  }

  Film {
    window,
    frames: frames_in(run.track.frames, seconds(window.from), seconds(window.to)),
    spans: spans_in(run.track.spans, window),
    hand: hand_in(run.ledger, window),
  }
}

fn hand_in(ledger: Ledger, window: Window) -> Hand {
  Hand {
    start: ledger.releases.count(release => release.time <= window.from),
    moves: ledger.releases.filter(release => window.from < release.time <= window.to),
  }
}

fn frames_in(frames: [Frame], from: F64, to: F64) -> List<Frame> {
  var inside: List<Frame> = [Frame { seconds: from, pose: pose_at(frames, from) }]
  inside.append(frames.filter(frame => from < frame.seconds < to))
  inside.push(Frame { seconds: to, pose: pose_at(frames, to) })
  inside
}

fn spans_in(spans: [Span], window: Window) -> List<Span> {
  first = spans.partition_point(span => span.start <= window.from) - 1
  spans[first..]
    .filter(span => span.start < window.to)
    .map(span => Span { ..span, start: max(span.start, window.from) })
}

pub fn Film.span_end(self, at: Int) -> Micros { @spans.get(at + 1)?.start else @window.to }
