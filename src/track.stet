// A record of a run's motion and phases that's small enough to keep and to animate.
import ./contact { Angles }
import ./design { Side }
import ./motion { Phase }
import ./timing { Micros }

pub data Frame { seconds: F64, pose: Angles }

// A phase lasts until the next one starts. While the wheel is dropping, it has no side.
pub data Span { start: Micros, phase: Phase, side: Side? }

// A straight line from each frame to the next stays within `allowance` of every pose between them.
pub type Track {
  pub readonly frames: List<Frame>,
  pub readonly spans: List<Span> = [],
  allowance: Angles,

  // The range of speeds at which a line from the last frame but one passes near enough to every
  // pose since. The last frame is moved on for as long as it's in that range.
  slowest: Angles,
  fastest: Angles,
  is_last_kept: Bool = false,
}
  claim @frames.size > 0

const still = Angles { wheel: 0.0, anchor: 0.0 }

pub fn Track.new(pose: Angles, allowance: Angles) -> Track {
  Track { frames: [Frame { seconds: 0.0, pose }], allowance, slowest: still, fastest: still }
}

pub fn Track.add_frame(edit self, frame: Frame) {
  // A step can be too short to change the time, and then it moves nothing that could be seen.
  if frame.seconds <= @frames[@frames.size - 1].seconds { return }

  is_in_line = not replace(edit @is_last_kept, false)
    and @frames.get(@frames.size - 2) is some(base)
    and is_between(@slowest, speed(base, frame.seconds, frame.pose), @fastest)
  if is_in_line { @frames[@frames.size - 1] = frame } else { @frames.push(frame) }

  start = @frames[@frames.size - 2]
  low = speed(start, frame.seconds, frame.pose - @allowance)
  high = speed(start, frame.seconds, frame.pose + @allowance)
  if is_in_line {
    @slowest = Angles {
      wheel: max(@slowest.wheel, low.wheel),
      anchor: max(@slowest.anchor, low.anchor),
    }

    @fastest = Angles {
      wheel: min(@fastest.wheel, high.wheel),
      anchor: min(@fastest.anchor, high.anchor),
    }
  } else {
    @slowest = low
    @fastest = high
  }
}

// Takes no shortcut across the move from the last frame to this one.
pub fn Track.add_exact_frame(edit self, frame: Frame) {
  @is_last_kept = true
  @add_frame(frame)
  @is_last_kept = true
}

fn speed(start: Frame, seconds: F64, pose: Angles) -> Angles {
  (pose - start.pose) / (seconds - start.seconds)
}

fn is_between(low: Angles, value: Angles, high: Angles) -> Bool {
  low.wheel <= value.wheel <= high.wheel and low.anchor <= value.anchor <= high.anchor
}

// A span that would last under a microsecond gives way to the next.
pub fn Track.add_span(edit self, span: Span) {
  if @spans.last()?.start == span.start { _ = @spans.pop() }
  if @spans.last() is some(last) and last.phase == span.phase and last.side == span.side { return }
  @spans.push(span)
}

// Past the last frame, everything stands still.
pub fn pose_at(frames: [Frame], seconds: F64) -> Angles {
  require frames.first() is some(first) and first.seconds <= seconds

  next = frames.partition_point(frame => frame.seconds <= seconds)
  before = frames[next - 1]
  after = frames.get(next) else return before.pose
  before.pose + speed(before, after.seconds, after.pose) * (seconds - before.seconds)
}
