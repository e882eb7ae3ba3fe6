// What the student supplies. Whatever a design leaves out is taken from a healthy deadbeat clock.
import json { Json }
import math { tau }

// In meters per second squared.
const gravity = 9.80665

pub type ToothCount = Int where 8 <= it <= 120
pub type Millimeters = F64 where 0.05 <= it <= 200.0, "must be 0.05 to 200"
pub type Slope = F64 where 0.0 <= it <= 45.0, "must be 0 to 45"
pub type Offset = F64 where -15.0 <= it <= 15.0, "must be -15 to 15"
pub type Arc = F64 where 0.0 <= it <= 15.0, "must be 0 to 15"
pub type Grams = F64 where 1.0 <= it <= 100_000.0, "must be 1 to 100000"
pub type WheelRadius = F64 where 5.0 <= it <= 200.0, "must be 5 to 200"
pub type PendulumLength = F64 where 50.0 <= it <= 20_000.0, "must be 50 to 20000"
pub type Quality = F64 where 10.0 <= it <= 10_000.0, "must be 10 to 10000"
pub type Force = F64 where 0.0 <= it <= 10.0, "must be 0 to 10"
pub type Friction = F64 where 0.0 <= it <= 1.0, "must be 0 to 1"
pub type Tolerance = F64 where 0.001 <= it <= 0.1, "must be 0.001 to 0.1"

pub data Design {
  wheel: Wheel = Wheel {},
  tooth: Tooth = Tooth {},
  anchor: Anchor = Anchor {},
  pendulum: Pendulum = Pendulum {},
  drive_newtons: Force = 0.08,  // The driving force, as it's felt at the tips of the teeth.
  friction: Friction = 0.12,
  tolerance_mm: Tolerance = 0.01,
}

// `catch` is a keyword, so the code uses the clockmaker's other word for it.
pub Design is Json { anchor as "catch" }

pub data Wheel {
  teeth: ToothCount = 30,
  radius_mm: WheelRadius = 20.0,
  inertia_grams: Grams = 40.0,  // The wheel and its gear train, as a mass at the tips of the teeth.
  worn: List<Wear> = [],
}

// Teeth are numbered from 1, in the order in which they come to a face.
pub data Wear { tooth: Int, shorter_mm: Millimeters }

pub data Tooth {
  height_mm: Millimeters = 3.5,
  tip_mm: Millimeters = 0.15,
  root_mm: Millimeters = 1.4,
  lean_degrees: Slope = 10.0,  // How far the front leans forward, so that only the tip touches.
}

pub data Anchor {
  span_teeth: F64 = 7.5,
  tilt_degrees: Offset = 0.0,  // Clockwise, while the pendulum hangs straight down.
  entry: Face = Face {},
  exit: Face = Face {},
}

// A tooth lands on a face's locking part, and later slides along its slanted end to push. Depth and
// lift are angles of the catch's swing.
pub data Face {
  width_mm: Millimeters = 1.4,
  depth_degrees: Offset = 1.3,  // How far its end dips among the teeth while the catch is level.
  lift_degrees: Arc = 2.0,      // How much of the swing the slanted end takes.
  recoil_degrees: Slope = 0.0,  // The slope of the locking part. At 0 it holds the wheel still.
}

pub data Pendulum {
  length_mm: PendulumLength = 994.0,
  bob_grams: Grams = 300.0,
  quality: Quality = 200.0,  // Its Q. The higher that is, the less it loses to the air.
  start_degrees: Arc = 3.0,
}

pub table Side | sign: F64 {
  entry        | -1.0
  exit         | 1.0
}

// Numbers that are each in range, but don't make a clock together.
pub table Flaw   | message: LogLine {
  bad_span       | "the catch must span at least 2 teeth, and at most a third of the wheel"
  teeth_too_tall | "the teeth are too tall for this wheel and catch"
  tip_too_wide   | "a tooth's tip can't be wider than its root"
  teeth_overlap  | "the teeth are so wide that they overlap"
  face_too_wide  | "a face must be narrower than the distance from one tooth to the next"
  out_of_reach   | "the faces are too wide for the catch's arms to reach between the teeth"
  too_slender    | "the entry face has too much lift for its width: its end would cut through its back"
  no_such_tooth  | "a worn tooth's number must be from 1 to the number of teeth"
  worn_twice     | "a worn tooth is listed twice"
  worn_away      | "a tooth can't be worn by its whole height"
}

pub Flaw is Shown {
  fn text(self) -> LogLine { @message }
}

pub fn parse(text: Str) -> Design {
  design = json.decode_strict<Design>(text)
  if design.flaw() is some(flaw) { fail flaw }
  design
}

pub fn Design.flaw(self) -> Flaw? {
  spacing = @pitch() * @wheel.radius_mm
  widest = max(@anchor.entry.width_mm, @anchor.exit.width_mm)
  if not (2.0 <= @anchor.span_teeth <= F64(@wheel.teeth) / 3.0) { return :bad_span }
  if @tooth.height_mm > min(@wheel.radius_mm, @arm_mm()) / 3.0 { return :teeth_too_tall }
  if @tooth.tip_mm > @tooth.root_mm { return :tip_too_wide }
  if @tooth.root_mm > @pitch() * @rim_mm() { return :teeth_overlap }
  if widest >= spacing { return :face_too_wide }
  if @arm_mm() - widest / 2.0 <= @pivot_mm() - @rim_mm() { return :out_of_reach }
  if @is_entry_too_slender() { return :too_slender }
  for wear in @wheel.worn {
    if not (1 <= wear.tooth <= @wheel.teeth) { return :no_such_tooth }
    if @wheel.worn.count(other => other.tooth == wear.tooth) > 1 { return :worn_twice }
    if wear.shorter_mm >= @tooth.height_mm { return :worn_away }
  }

  none
}

// The slanted end is flat, and the entry pallet's back curves round the pivot on the inside of it.
// If the flat comes nearer to the pivot than the back does, the outline crosses itself. The exit
// pallet's back is on the outside, so it's safe.
fn Design.is_entry_too_slender(self) -> Bool {
  half_width = @anchor.entry.width_mm / 2.0
  (@arm_mm() + half_width) * @anchor.entry.lift_degrees.to_radians().cos() < @arm_mm() - half_width
}

pub fn Design.face(self, side: Side) -> Face {
  match side {
    :entry => @anchor.entry
    :exit => @anchor.exit
  }
}

pub fn Design.with_tilt(self, degrees: Offset) -> Design {
  claim identical(result.anchor.tilt_degrees, degrees)
  claim identical(self, Design {
    ..result,
    anchor: Anchor { ..result.anchor, tilt_degrees: @anchor.tilt_degrees },
  })

  Design { ..self, anchor: Anchor { ..@anchor, tilt_degrees: degrees } }
}

pub data DepthOutOfRange { side: Side, degrees: F64 }

pub DepthOutOfRange is Shown {
  fn text(self) -> LogLine {
    "the {@side} face's depth would be {@degrees.round_to(12)}, and must be -15 to 15"
  }
}

// Adds to the depth of both faces.
pub fn Design.deepened(self, degrees: F64) -> Design {
  spec entry_sum = @anchor.entry.depth_degrees + degrees
  spec exit_sum = @anchor.exit.depth_degrees + degrees
  claim if -15.0 <= entry_sum <= 15.0 and -15.0 <= exit_sum <= 15.0 {
    succeeds
      and result.anchor.entry.depth_degrees == entry_sum
      and result.anchor.exit.depth_degrees == exit_sum
  }

  claim if succeeds {
    identical(self, Design {
      ..result,
      anchor: Anchor {
        ..result.anchor,
        entry: Face { ..result.anchor.entry, depth_degrees: @anchor.entry.depth_degrees },
        exit: Face { ..result.anchor.exit, depth_degrees: @anchor.exit.depth_degrees },
      },
    })
  }

  entry = @deepened_face(:entry, degrees)
  exit = @deepened_face(:exit, degrees)
  Design { ..self, anchor: Anchor { ..@anchor, entry, exit } }
}

fn Design.deepened_face(self, side: Side, degrees: F64) -> Face {
  sum = @face(side).depth_degrees + degrees

  // A sum of floats can overshoot the very end of the range, as 1.1 - 16.1 does.
  depth = Offset.of(sum) else Offset.of(sum.round_to(12))
  Face { ..@face(side), depth_degrees: depth else fail DepthOutOfRange { side, degrees: sum } }
}

// The angle from one tooth to the next, in radians.
pub fn Design.pitch(self) -> F64 { tau / F64(@wheel.teeth) }

// In a turn of the wheel, each tooth lands on both faces and is released by both. So this is also
// the number of landings and of releases in a turn.
pub fn Design.beats_per_turn(self) -> Int { 2 * @wheel.teeth }

// The radius of the wheel without its teeth.
pub fn Design.rim_mm(self) -> F64 { @wheel.radius_mm - @tooth.height_mm }

// The catch's pivot is where the wheel's tangents at the two faces meet, as is the usual practice.
pub fn Design.pivot_mm(self) -> F64 { @wheel.radius_mm.hypot(@arm_mm()) }

// The distance from the catch's pivot to the middle of a face.
pub fn Design.arm_mm(self) -> F64 {
  @wheel.radius_mm * (@anchor.span_teeth * @pitch() / 2.0).tan()
}

// The seconds that the free pendulum takes for a small swing there and back.
pub fn Design.period(self) -> F64 { tau * (@pendulum.length_mm / 1000.0 / gravity).sqrt() }

// Of a free wheel's tips, in millimeters per second squared.
pub fn Design.wheel_acceleration(self) -> F64 { @drive_newtons * 1e6 / @wheel.inertia_grams }
