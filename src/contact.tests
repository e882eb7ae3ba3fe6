import ./design { Anchor, Design, Face }
import ./parts { release_angle }

// The catch is turned by `degrees`, and the first tooth is `before` mm short of leaving the entry.
fn at_entry(before: F64, degrees: F64) -> Angles {
  Angles {
    wheel: release_angle(Design {}, :entry, 0) - before / 20.0,
    anchor: degrees.to_radians(),
  }
}

fn nearest(pose: Angles) -> Contact {
  find(Parts(Design {}), pose, 0.3).min_by(found => found.gap) else panic("nothing is near")
}

test "a tooth comes up to the locking part, and then sinks into it" {
  parts = Parts(Design {})
  expect find(parts, at_entry(1.6, -2.0), 0.1).is_empty()
  expect is_clear(parts, at_entry(1.6, -2.0))
  expect sink(find(parts, at_entry(1.3, -2.0), 0.1)).is_near(0.1, 0.005)
  expect not is_clear(parts, at_entry(1.3, -2.0))

  locked = nearest(at_entry(1.45, -2.0))
  expect locked.side == :entry and locked.tooth == 0
  expect locked.gap.is_near(0.05, 0.005)
  expect locked.opening.wheel.is_near(-20.0, 0.1) and locked.opening.anchor.abs() < 0.2
}

test "a contact's leverage is how its gap really changes" {
  pose = each(at_entry(1.45, -2.0), at_entry(0.8, 0.3), at_entry(-0.1, 1.5), at_entry(-0.6, 2.0))
  nudge = each(Angles { wheel: 1e-7, anchor: 0.0 }, Angles { wheel: 0.0, anchor: 1e-7 })
  expect (nearest(pose + nudge).gap - nearest(pose).gap).is_near(
    nearest(pose).opening.dot(nudge),
    1e-10,
  )
}

test "a pallet that dips too far meets the rim" {
  expect find(Parts(Design {}), at_entry(1.8, -9.5), 0.0).any(found => found.tooth is none)
}

test "a tooth that goes right through a thin pallet isn't clear" {
  thin = Face { width_mm: 0.05, lift_degrees: 0.0 }
  design = Design { anchor: Anchor { entry: thin } }
  pose = Angles { wheel: release_angle(design, :entry, 0) + 0.25 / 20.0, anchor: -0.05 }
  expect not is_clear(Parts(design), pose)
}

test "a gap that isn't a number is within no limit" {
  touch = nearest(at_entry(1.45, -2.0))
  var contacts: List<Contact> = [touch, Contact { ..touch, gap: -0.25 }]
  expect sink(contacts) == 0.25
  contacts.insert(each(0..=2), Contact { ..touch, gap: F64.nan() })
  expect not (sink(contacts) <= F64.infinity())
}

fn touching(side: Side, tooth: Int?, leverage: F64) -> Contact {
  opening = Angles { wheel: leverage, anchor: 1.0 }
  Contact { side, tooth, gap: 0.0, opening, sliding: opening, can_press: true }
}

test "the wheel is held by the face that's more in its way, and not by one on its rim" {
  expect holder([touching(:entry, 3, 0.1), touching(:exit, 9, -20.0)]) == :exit
  expect holder([touching(:entry, none, 0.0), touching(:exit, 9, 0.1)]) == :exit
  expect holder([touching(:entry, none, 0.0)]) is none
}
