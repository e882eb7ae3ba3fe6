{
  "wheel": { "teeth": 30, "radius_mm": 20, "inertia_grams": 40 },
  "tooth": { "height_mm": 3.5, "tip_mm": 0.15, "root_mm": 1.4, "lean_degrees": 28 },
  "catch": {
    "span_teeth": 7.5,
    "tilt_degrees": 0,
    "entry": { "width_mm": 1.4, "depth_degrees": 1.3, "lift_degrees": 2, "recoil_degrees": 20 },
    "exit": { "width_mm": 1.4, "depth_degrees": 1.8, "lift_degrees": 2, "recoil_degrees": 20 }
  },
  "pendulum": { "length_mm": 248, "bob_grams": 400, "quality": 150, "start_degrees": 3.5 },
  "drive_newtons": 0.06,
  "friction": 0.12,
  "tolerance_mm": 0.01
}
