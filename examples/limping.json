{
  "catch": { "tilt_degrees": 0.6 }
}
