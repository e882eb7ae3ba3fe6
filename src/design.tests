test "an empty design is a clock that beats seconds" {
  design = parse(`{}`)
  expect design.period().is_near(2.0, 0.001)
  expect design.arm_mm().is_near(20.0, 1e-9)
  expect design.pivot_mm().is_near(28.284, 0.001)
}

test "a design changes only what it names" {
  design = parse(`{"catch": {"exit": {"lift_degrees": 3}}, "drive_newtons": 0.2}`)
  expect design
    == Design { anchor: Anchor { exit: Face { lift_degrees: 3.0 } }, drive_newtons: 0.2 }
}

test "a number out of range and a misspelled name are refused" {
  expect parse(`{"pendulum": {"length_mm": 0}}`) fails json.Error { path: "pendulum.length_mm", .. }
  expect parse(`{"drive_newtons": -1}`) fails json.Error { path: "drive_newtons", .. }
  expect parse(`{"pendulum": {"lenght_mm": 500}}`) fails json.Error { .. }
}

test "parts that don't go together are refused" {
  expect parse(`{"catch": {"span_teeth": 1.5}}`) fails Flaw.bad_span
  expect parse(`{"catch": {"span_teeth": 10.5}}`) fails Flaw.bad_span
  expect parse(`{"tooth": {"height_mm": 7}}`) fails Flaw.teeth_too_tall
  expect parse(`{"tooth": {"tip_mm": 2}}`) fails Flaw.tip_too_wide
  expect parse(`{"tooth": {"root_mm": 3.5}}`) fails Flaw.teeth_overlap
  expect parse(`{"catch": {"exit": {"width_mm": 4.2}}}`) fails Flaw.face_too_wide
  stubby = Anchor { span_teeth: 2.0, entry: Face { width_mm: 15.0 } }
  tall = Tooth { height_mm: 6.0 }
  expect Design { wheel: Wheel { teeth: 8 }, tooth: tall, anchor: stubby }.flaw() == :out_of_reach
}

test "wear has to be on a tooth, and leave some of it" {
  expect parse(`{"wheel": {"worn": [{"tooth": 0, "shorter_mm": 1}]}}`) fails Flaw.no_such_tooth
  expect parse(`{"wheel": {"worn": [{"tooth": 31, "shorter_mm": 1}]}}`) fails Flaw.no_such_tooth
  expect parse(`{"wheel": {"worn": [{"tooth": 30, "shorter_mm": 3.5}]}}`) fails Flaw.worn_away
  wear = Wear { tooth: 2, shorter_mm: 1.0 }
  expect Design { wheel: Wheel { worn: [wear, wear] } }.flaw() == :worn_twice
}
