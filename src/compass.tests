test "sines and cosines match floating point all the way round" {
  for angle in -720..=720 {
    radians = F64(angle).to_radians()
    expect (F64(sine(angle)) - radians.sin() * 100_000.0).abs() <= 0.5
    expect (F64(cosine(angle)) - radians.cos() * 100_000.0).abs() <= 0.5
  }
}

expect sine(30) * 2 == scale and cosine(90) == 0 and cosine(180) == -scale

test "a bearing undoes a sine and a cosine" {
  for angle in 1..=360 { expect bearing(cosine(angle), sine(angle)) == angle }
}

test "a bearing is the nearest degree" (north: i32, east: i32) {
  if north == 0 and east == 0 { return }
  exact = F64(east).atan2(F64(north)).to_degrees()
  error = (F64(bearing(north, east)) - exact).abs()
  expect error <= 0.501 or (error - 360.0).abs() <= 0.501
}
