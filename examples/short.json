{
  "wheel": { "worn": [{ "tooth": 7, "shorter_mm": 0.33 }] }
}
