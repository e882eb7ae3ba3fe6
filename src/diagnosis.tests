import ./design { Anchor, Design, Face, Pendulum }

test "a stop is put down to a jam, a face on a tooth's tip, a short swing or none of those" {
  (clock, cause) = each(
    (Design { anchor: Anchor { exit: Face { width_mm: 3.0 } } }, Cause.jammed),
    (Design { drive_newtons: 0.01 }, Cause.rests_on_tip(:entry)),
    (Design { pendulum: Pendulum { start_degrees: 1.0 } }, Cause.falls_short(:entry)),
    (Design { anchor: Anchor { span_teeth: 7.0 } }, Cause.unknown),
  )
  expect cause_of_stop(run.simulate(clock)) == cause
}
