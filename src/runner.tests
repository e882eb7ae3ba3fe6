// What a runner records, most of it checked against the plain model in plain_tally.tests.
import random
import ./design { Anchor, Face, Pendulum, Tooth, Wear, Wheel }
import ./outline
import ./parts { Parts }
import ./plain_tally { filmed_passings, passings, resting_teeth, tally_plainly }
import ./run { simulate }
import ./samples { any_design, has_room, likely_design, with_faces }

test "a whole run's releases, skips and ticks are those that a plain model and the film see" (
  seed: u32,
) {
  set_time_limit(120s)
  var rng = random.new(seed)
  design = likely_design(edit rng)
  if not has_room(design) { return }

  run = simulate(design)
  log = tally_plainly(design, run.length)
  log.check(run)

  filmed = filmed_passings(run)
  expect filmed.size == run.ledger.releases.size
  for at, release in run.ledger.releases { expect F64(release.time).is_near(filmed[at], 1.0) }

  // Whatever the rules for a skip and a stop, an even clock lets one tooth go at every swing.
  if run.verdict() == :even {
    expect log.releases.size >= 2 * design.wheel.teeth
    for at, release in log.releases { expect release.swing == at }
    expect seconds(run.length - log.releases[log.releases.size - 1].time) < design.period()
  }
}

test "the count begins with the tooth that rests on a face, or else with the first to pass" (
  seed: u32,
) {
  set_time_limit(120s)
  var rng = random.new(seed)
  for _ in 0..20 {
    design = any_design(edit rng)
    if not has_room(design) { continue }

    var runner = Runner(design)
    resting = resting_teeth(runner.mechanism)
    due = (resting + passings(runner.mechanism.parts, runner.mechanism.pose.wheel))[0]
    while runner.mechanism.pose.wheel < due.wheel and runner.mechanism.time < design.period() {
      expect runner.tally.ledger.releases.is_empty()
      runner.step()
    }

    if runner.mechanism.pose.wheel >= due.wheel {
      releases = runner.tally.ledger.releases
      first =
        releases.first_where(release => (release.side, release.tooth) == (due.side, due.tooth))
      expect first is some(release) and (resting.is_empty() or release.was_held)
    }
  }
}

test "the first tooth is no skip, even if the wheel is too slow to follow the face out" {
  clock = Design {
    ..with_faces(Face { recoil_degrees: 40.0 }),
    wheel: Wheel { inertia_grams: 15_000.0 },
  }

  first = simulate(clock).ledger.releases[0]
  expect first.tooth == 1 and not first.is_skip
}

// The stump's tip is so far back that the next tooth's passes each face before it does.
test "a broken tooth doesn't hold up the count, or get the next one blamed" {
  face = Face { depth_degrees: 0.7, lift_degrees: 1.0 }
  design = Design {
    wheel: Wheel { teeth: 60, radius_mm: 40.0, worn: [Wear { tooth: 3, shorter_mm: 6.0 }] },
    tooth: Tooth { height_mm: 7.0, lean_degrees: 35.0 },
    anchor: Anchor { span_teeth: 14.5, entry: face, exit: face },
    pendulum: Pendulum { start_degrees: 1.6, bob_grams: 1000.0 },
  }

  run = simulate(design)
  tally_plainly(design, run.length).check(run)
  at_entry = run.ledger.releases.filter(release => release.side == :entry).first_items(5)
  expect at_entry.map(release => (release.tooth, release.was_held))
    == [(1, true), (2, true), (4, true), (3, false), (5, true)]
}

// The wheel is so slow that a tip passes the entry face after the pendulum has turned around.
test "a heavy wheel that lets one tooth go for each swing doesn't skip" {
  design = Design {
    wheel: Wheel { inertia_grams: 2400.0 },
    pendulum: Pendulum { length_mm: 248.0 },
  }

  run = simulate(design)
  tally_plainly(design, run.length).check(run)
  expect run.ledger.releases.all(release => release.was_held)
  expect run.ledger.releases.size <= run.ledger.swing + 1
  expect run.ledger.skips().is_empty() and run.verdict() == :limps
}

// Each face is wider than the way from one release to the next, so a tooth that rests on the entry
// face's locking part has pushed another back under the exit face.
test "a clock with wide faces doesn't skip for having been let go from further out" {
  face = Face { width_mm: 2.38, lift_degrees: 3.85 }
  run = simulate(Design {
    ..with_faces(face),
    tooth: Tooth { lean_degrees: 22.0 },
    pendulum: Pendulum { quality: 77.0, start_degrees: each(2.0, 3.0) },
  })

  expect run.ledger.skips().is_empty() and run.verdict() == :even
}

// At a wide tolerance, the film takes long shortcuts where the wheel is slow.
test "the hand moves just as the film shows a tip passing a face" {
  design = Design { tolerance_mm: each(0.01, 0.1), drive_newtons: each(0.08, 0.01) }
  run = simulate(design)
  for release in run.ledger.releases.filter(each_one => each_one.side == :entry).first_items(30) {
    gate = parts.release_angle(design, :entry, release.tooth - 1)
    expect track.pose_at(run.track.frames, seconds(release.time - 1)).wheel <= gate
    expect track.pose_at(run.track.frames, seconds(release.time + 1)).wheel >= gate
  }
}

test "a press on the rim is noticed, even if it's too gentle to be a knock" {
  run = simulate(Design { tooth: Tooth { height_mm: 1.54 } })
  tally_plainly(run.design, run.length).check(run)
  pressed = run.last_rim_press else panic("the rim was never pressed")
  expect run.knocks.all(knock => knock < 1_000_000) and pressed > run.length - 2_000_000

  parts = Parts(run.design)
  anchor = track.pose_at(run.track.frames, seconds(pressed)).anchor
  center = (-parts.pivot).rotate(outline.turn(-anchor))
  expect parts.pieces.any(piece => piece.outline.nearness(center).distance.is_near(parts.rim, 0.01))
  expect simulate(Design {}).last_rim_press is none
}
