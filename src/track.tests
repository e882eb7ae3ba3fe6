const allowance = Angles { wheel: 0.5, anchor: 2.0 }

test "steady motion takes two frames" {
  var track = Track(still, allowance)
  for step in 1..=100 {
    track.add_frame(Frame {
      seconds: F64(step),
      pose: Angles { wheel: 3.0, anchor: -1.0 } * F64(step),
    })
  }

  expect track.frames.map(frame => frame.seconds) == [0.0, 100.0]
}

test "the frames pass near every pose that was added" (moves: List<(u8, i8, i8)>) {
  var track = Track(still, allowance), latest = Frame { seconds: 0.0, pose: still }
  var added = List<Frame>()
  for (wait, wheel, anchor) in moves {
    move = Angles { wheel: F64(wheel), anchor: F64(anchor) } / 64.0
    latest = Frame { seconds: latest.seconds + 1.0 + F64(wait) / 64.0, pose: latest.pose + move }
    track.add_frame(latest)
    added.push(latest)
  }

  for frame in added {
    miss = pose_at(track.frames, frame.seconds) - frame.pose
    expect miss.wheel.abs() <= 0.5 + 1e-9 and miss.anchor.abs() <= 2.0 + 1e-9
  }
}

test "a phase is recorded only when it changes, and lasts" {
  var track = Track(still, allowance)
  track.add_span(Span { start: 0, phase: :locked, side: :entry })
  track.add_span(Span { start: 1, phase: :locked, side: :entry })
  track.add_span(Span { start: 2, phase: :pushing, side: :entry })
  track.add_span(Span { start: 2, phase: :locked, side: :entry })
  track.add_span(Span { start: 3, phase: :locked, side: :exit })
  expect track.spans.map(span => span.start) == [0, 3]
}
