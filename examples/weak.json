{
  "drive_newtons": 0.01
}
