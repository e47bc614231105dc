test "the rings run from one end of the lens's range to the other" {
  expect Lens {}.setting(0, 0, 0) == Setting { focus: 500, focal_length: 50, aperture: 20 }
  expect Lens {}.setting(3000, 3000, 3000)
    == Setting { focus: 1142, focal_length: 71, aperture: 66 }
  expect Lens {}.setting(6000, 6000, 6000)
    == Setting { focus: infinity, focal_length: 100, aperture: 220 }
}

test "turning the focus ring up never brings focus nearer" {
  for position in 0..6000 {
    expect Lens {}.focus_at(position) <= Lens {}.focus_at(position + 1)
  }
}
