// Returns the subject after each reading, for a follower that starts on an actor at 3 m.
fn subjects(delay: Millis, readings: [Distance]) -> List<Int> {
  var follower = Follower { ..Follower(3000, delay), has_someone: true }
  var sighting = Sighting { distance: 3000 }
  var result = List<Int>()
  for reading in readings {
    sighting = sighting.next(reading)
    follower.see(sighting)
    result.push(follower.subject)
  }

  result
}

test "someone who stays for the delay takes focus, and gives it back at once" {
  expect subjects(3, [1000, 1000, 3000]) == [3000, 3000, 3000]
  expect subjects(3, [1000, 1000, 1000, 3000]) == [3000, 3000, 1000, 3000]
  expect subjects(0, [1000, 3000]) == [1000, 3000]
}

test "a sprint toward the camera is followed, and anything faster is someone else" {
  expect subjects(9, [2990, 2980, 2969]) == [2990, 2980, 2980]
}

test "each person in a crowd starts the delay again" {
  expect subjects(3, [1000, 1000, 2000, 2000, 1500, 1500]).all(subject => subject == 3000)
}

test "someone who crosses at a slant is ignored too" {
  expect subjects(5, [1000, 995, 990, 985]).all(subject => subject == 3000)
}

test "an actor who is still coming nearer is picked up as soon as they're uncovered" {
  expect subjects(9, [1000, 1000, 2500, 2499]) == [3000, 3000, 3000, 2499]
}

test "an actor who came nearer and stopped while hidden has to wait, like a second passer-by" {
  expect subjects(3, [1000, 1000, 2500, 2500, 2500]) == [3000, 3000, 3000, 3000, 2500]
}

test "an actor who is walking away again is picked up as soon as they're uncovered" {
  expect subjects(9, [1000, 1000, 2500, 2501]) == [3000, 3000, 3000, 2501]
}

test "someone who moves is taken for the actor only where the actor could have got to" {
  expect subjects(9, [2971, 2971, 2970]) == [3000, 3000, 2970]
  expect subjects(9, [2970, 2970, 2969]) == [3000, 3000, 3000]
}
