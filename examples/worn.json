{
  "wheel": { "worn": [{ "tooth": 7, "shorter_mm": 1.0 }] }
}
