fn sharp(focus: Distance, focal_length: FocalLength, aperture: Aperture) -> (Int, Int) {
  depth = Setting { focus, focal_length, aperture }.depth_of_field()
  (depth.near, depth.far)
}

test "a 50 mm lens at f/2.8 and 3 m is sharp from 2.77 m to 3.27 m" {
  expect sharp(3000, 50, 28) == (2772, 3270)
}

test "past the hyperfocal distance, infinity is sharp" {
  expect sharp(2880, 24, 80).1 == 345_600
  expect sharp(2904, 24, 80) == (1452, infinity)
}

// The width in millimeters of the blur that a point at `distance` makes on the sensor.
fn blur(setting: Setting, distance: Int) -> F64 {
  opening = F64(setting.focal_length) / (F64(setting.aperture) / 10.0)
  magnification = F64(setting.focal_length) / F64(setting.focus - setting.focal_length)
  opening * magnification * F64((distance - setting.focus).abs()) / F64(distance)
}

test "the depth of field ends where the blur passes 0.025 mm" (setting: Setting) {
  if setting.focus <= setting.focal_length { return }
  depth = setting.depth_of_field()
  rounding = 1e-12
  expect blur(setting, depth.near) <= 0.025 + rounding
  expect blur(setting, depth.far) <= 0.025 + rounding
  expect depth.near == 1 or blur(setting, depth.near - 1) > 0.025 - rounding
  expect depth.far == infinity or blur(setting, depth.far + 1) > 0.025 - rounding
}
