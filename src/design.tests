test "an empty design is a clock that beats seconds" {
  design = parse(`{}`)
  expect design.period().is_near(2.0, 0.001)
  expect design.arm_mm().is_near(20.0, 1e-9)
  expect design.pivot_mm().is_near(28.284, 0.001)
}

test "a design changes only what it names" {
  design = parse(`{"catch": {"exit": {"lift_degrees": 3}}, "drive_newtons": 0.2}`)
  expect design
    == Design { anchor: Anchor { exit: Face { lift_degrees: 3.0 } }, drive_newtons: 0.2 }
}

test "a number out of range and a misspelled name are refused" {
  expect parse(`{"pendulum": {"length_mm": 0}}`) fails json.Error { path: "pendulum.length_mm", .. }
  expect parse(`{"drive_newtons": -1}`) fails json.Error { path: "drive_newtons", .. }
  expect parse(`{"pendulum": {"lenght_mm": 500}}`) fails json.Error { .. }
}

test "parts that don't go together are refused" {
  expect parse(`{"catch": {"span_teeth": 1.5}}`) fails Flaw.bad_span
  expect parse(`{"catch": {"span_teeth": 10.5}}`) fails Flaw.bad_span
  expect parse(`{"tooth": {"height_mm": 7}}`) fails Flaw.teeth_too_tall
  expect parse(`{"tooth": {"tip_mm": 2}}`) fails Flaw.tip_too_wide
  expect parse(`{"tooth": {"root_mm": 3.5}}`) fails Flaw.teeth_overlap
  expect parse(`{"catch": {"exit": {"width_mm": 4.2}}}`) fails Flaw.face_too_wide
  stubby = Anchor { span_teeth: 2.0, entry: Face { width_mm: 15.0 } }
  tall = Tooth { height_mm: 6.0 }
  expect Design { wheel: Wheel { teeth: 8 }, tooth: tall, anchor: stubby }.flaw() == :out_of_reach
}

test "an entry face whose end would cut through its back is refused" {
  expect parse(`{"catch": {"entry": {"width_mm": 0.3, "lift_degrees": 10}}}`) fails Flaw.too_slender
  expect parse(`{"catch": {"entry": {"width_mm": 0.31, "lift_degrees": 10}}}`) succeeds
  expect parse(`{"catch": {"exit": {"width_mm": 0.05, "lift_degrees": 15}}}`) succeeds

  // This one was let in, and its first tooth sank by six times the tolerance.
  expect parse(sliver) fails Flaw.too_slender
}

const sliver = """
  \{
    "wheel": \{"teeth": 29, "radius_mm": 12.3588},
    "tooth": \{"height_mm": 2.5802, "tip_mm": 0.1972, "root_mm": 1.1314, "lean_degrees": 31.6942},
    "catch": \{
      "span_teeth": 5.6969,
      "tilt_degrees": -0.0437,
      "entry": \{"width_mm": 0.2018, "depth_degrees": -0.0875, "lift_degrees": 15, "recoil_degrees": 21.352},
      "exit": \{"depth_degrees": -0.5455}
    },
    "pendulum": \{"start_degrees": 0.638},
    "tolerance_mm": 0.0042
  }
  """

test "wear has to be on a tooth, and leave some of it" {
  expect parse(`{"wheel": {"worn": [{"tooth": 0, "shorter_mm": 1}]}}`) fails Flaw.no_such_tooth
  expect parse(`{"wheel": {"worn": [{"tooth": 31, "shorter_mm": 1}]}}`) fails Flaw.no_such_tooth
  expect parse(`{"wheel": {"worn": [{"tooth": 30, "shorter_mm": 3.5}]}}`) fails Flaw.worn_away
  wear = Wear { tooth: 2, shorter_mm: 1.0 }
  expect Design { wheel: Wheel { worn: [wear, wear] } }.flaw() == :worn_twice
}

fn with_depths(entry: Offset, exit: Offset) -> Design {
  Design {
    anchor: Anchor {
      tilt_degrees: 0.5,
      entry: Face { depth_degrees: entry, width_mm: 1.2 },
      exit: Face { depth_degrees: exit, lift_degrees: 3.0 },
    },
  }
}

test "deepening adds to both depths, and changes nothing else" {
  expect with_depths(1.0, 2.0).deepened(0.25) == with_depths(1.25, 2.25)
  expect with_depths(10.0, 12.0).deepened(-20.0) == with_depths(-10.0, -8.0)
}

test "a depth may end up at either end of its range, and no further" {
  expect with_depths(1.1, 1.1).deepened(-16.1) == with_depths(-15.0, -15.0)
  expect with_depths(-1.1, -1.1).deepened(16.1) == with_depths(15.0, 15.0)
  expect with_depths(1.0, 2.0).deepened(13.001) fails DepthOutOfRange { side: :exit, .. }
  expect with_depths(1.0, 2.0).deepened(-16.001) fails DepthOutOfRange { side: :entry, .. }
  expect Design {}.deepened(each(F64.nan(), F64.infinity(), 1e308)) fails DepthOutOfRange { .. }
}
