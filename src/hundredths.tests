test "a half that a float holds as a little less is chosen upward, but printed downward" {
  expect nearest(0.605) == 0.61 and as_printed(0.605) == 0.60
  expect nearest(0.125) == 0.13 and as_printed(0.125) == 0.13
}

test "a measure is rounded down to a hundredth" {
  (amount, printed) = each(
    (0.809, "0.80"),
    (0.29, "0.29"),
    ((0.2).nextafter(0.0), "0.19"),
    (-0.151, "-0.16"),
    (-1e-300, "-0.01"),
    (-0.0, "0.00"),
    (12.0, "12.00"),
  )
  expect "{rounded_down(amount)}" == printed
}
