import ./helpers { calibrated_rig, pass, preset_rig, status, tell }

test "the rings run from one end of the lens's range to the other" {
  expect Lens {}.setting(0, 0, 0) == Setting { focus: 500, focal_length: 50, aperture: 20 }
  expect Lens {}.setting(3000, 3000, 3000)
    == Setting { focus: 1142, focal_length: 71, aperture: 66 }
  expect Lens {}.setting(6000, 6000, 6000)
    == Setting { focus: infinity, focal_length: 100, aperture: 220 }
}

test "turning the focus ring up never brings focus nearer" {
  for position in 0..6000 {
    expect Lens {}.focus_at(position) <= Lens {}.focus_at(position + 1)
  }
}

type Share = Int where 0 <= it <= 200  // of the travel, out of 200

// The lens's curves use floats, so their range is checked at run time and not proved.
test "any lens that can be mounted has a setting all along its travel" (lens: Lens, share: Share) {
  if not lens.is_possible() { return }
  low = lens.setting(0, 0, 0)
  high = lens.setting(lens.travel, lens.travel, lens.travel)
  expect (low.focus, low.focal_length, low.aperture)
    == (lens.close_focus, lens.shortest, lens.widest)
  expect (high.focus, high.focal_length, high.aperture) == (1_000_000, lens.longest, lens.narrowest)

  position = lens.travel * share / 200
  expect low.focus <= lens.setting(position, position, position).focus
}

test "closing the iris deepens the focus, and zooming in makes it shallower" {
  var rig = calibrated_rig()
  tell(edit rig, ["move iris 6000"])
  pass(edit rig, 700)
  expect status(edit rig, "focal aperture near far") == "50 22.0 921 1503"
  tell(edit rig, ["move zoom 6000"])
  pass(edit rig, 700)
  expect status(edit rig, "focal aperture near far") == "100 22.0 1081 1211"
}

test "a prime's zoom ring turns, but does nothing" {
  var rig = preset_rig()
  expect status(edit rig, "focal near far") == "100 2429 2486"
  tell(edit rig, ["move zoom 6000"])
  pass(edit rig, 700)
  expect status(edit rig, "zoom.position focal near far") == "6000 100 2429 2486"
}
