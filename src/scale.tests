import ./lens { Lens }
import ./optics { Setting }

fn Scale.mark(edit self, name: Str, position: Steps, distance: Distance) {
  @record(name, Point { position, distance })
}

test "halfway between 1 m and 3 m on the ring is 1.5 m" {
  var scale = Scale(500, 6000)
  scale.mark("far", 4000, 3000)
  scale.mark("near", 2000, 1000)
  expect [1000, 1500, 3000].map(mm => scale.position_for(mm)) == [2000, 3000, 4000]
  expect [2000, 3000, 4000].map(steps => scale.distance_at(steps)) == [1000, 1500, 3000]
}

test "beyond the marks, the scale runs out to the end stops" {
  var scale = Scale(500, 6000)
  if each(false, true) { scale.mark("a", 2000, 1000) }
  expect [1, 500, infinity].map(mm => scale.position_for(mm)) == [0, 0, 6000]
  expect [0, 6000].map(steps => scale.distance_at(steps)) == [500, infinity]
}

test "a mark that contradicts another is refused, unless it replaces it" {
  var scale = Scale(500, 6000)
  scale.mark("a", 2000, 1000)
  (position, distance) = each((2000, 1001), (2001, 1000), (3000, 900), (1000, 1100))
  expect scale.mark("b", position, distance) fails :conflicting_mark
  scale.mark("a", position, distance)
  scale.mark("b", position, distance)
}

test "a full scale takes a replacement, but not another mark" {
  var scale = Scale(500, 6000)
  for i in 0..max_marks { scale.mark("m{i}", i, 500 + i) }
  expect scale.mark("more", 100, 900) fails :too_many_marks
  scale.mark("m0", 100, 900)
}

// Counts the distances up to 20 m at which the default lens, wide open, would be soft.
fn soft_distances(scale: Scale) -> Int {
  var count = 0
  for distance in 1000..=20_000 by 50 {
    focus = Lens {}.focus_at(scale.position_for(distance))
    depth = Setting { focus, focal_length: 50, aperture: 20 }.depth_of_field()
    if not depth.has(distance) { count += 1 }
  }

  count
}

test "a few marks make up for the lens's uneven scale" {
  var scale = Scale(500, 6000)
  expect soft_distances(scale) > 190  // That's over half of them.
  for position in [1500, 3000, 4500] {
    scale.mark("m{position}", position, Lens {}.focus_at(position))
  }

  expect soft_distances(scale) == 0
}

test "whatever the marks, a greater distance never turns the ring down" (
  points: List<Point>,
  a: Distance,
  b: Distance,
) {
  var scale = Scale(50, 100_000)
  for i, point in points {
    scale.record("m{i}", point) catch _ {}
  }

  expect scale.position_for(min(a, b)) <= scale.position_for(max(a, b))
}
