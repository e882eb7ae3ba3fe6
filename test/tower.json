{
  "wheel": { "teeth": 120, "radius_mm": 200, "inertia_grams": 5 },
  "tooth": { "height_mm": 12, "tip_mm": 0.3, "root_mm": 3 },
  "catch": {
    "span_teeth": 30.5,
    "entry": { "width_mm": 3.5, "depth_degrees": 0.4, "lift_degrees": 0.6 },
    "exit": { "width_mm": 3.5, "depth_degrees": 0.4, "lift_degrees": 0.6 }
  },
  "pendulum": { "length_mm": 20000, "bob_grams": 100000, "quality": 10000, "start_degrees": 1.2 },
  "drive_newtons": 0.5,
  "tolerance_mm": 0.001
}
