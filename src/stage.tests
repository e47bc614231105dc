import ./helpers { outcome, pass, status, tell }
import ./rig { Rig }

test "the actor walks at a steady pace, and can turn back partway" {
  var rig = Rig()
  expect outcome(edit rig, "actor 2000 1000") == "no_actor"
  tell(edit rig, ["actor 4000", "actor 2000 1000"])
  pass(edit rig, 250)
  expect status(edit rig, "actor range") == "3500 3500"
  tell(edit rig, ["actor 4500 100"])
  pass(edit rig, 50)
  expect status(edit rig, "actor") == "4000"
  pass(edit rig, 500)
  expect status(edit rig, "actor") == "4500"
  tell(edit rig, ["actor none"])
  expect status(edit rig, "actor range") == "none none"
}

test "the rangefinder reads the nearest person, for just as long as they're crossing" {
  var rig = Rig()
  tell(edit rig, ["actor 4000", "cross 2000 4", "cross 1000 2", "cross 5000 9"])
  for expected in ["1000", "1000", "2000", "2000", "4000"] {
    pass(edit rig, 1)
    expect status(edit rig, "range") == expected
  }
}

test "two people can't cross in the same place, and a crowd has a limit" {
  var rig = Rig()
  tell(edit rig, ["cross 2000 100"])
  expect outcome(edit rig, "cross {each(1901, 2000, 2099)} 100") == "occupied"
  for i in 1..max_passers { tell(edit rig, ["cross {2000 + i * body_depth} 100"]) }
  expect outcome(edit rig, "cross 1000 100") == "too_many_people"
}

test "nobody can cross where the actor is now, even if they're hidden and not followed" {
  var rig = Rig()
  tell(edit rig, ["actor 4000", "actor 2000 1000", "cross 1000 900"])
  pass(edit rig, 500)
  expect outcome(edit rig, "cross {each(2901, 3000, 3099)} 100") == "occupied"
  tell(edit rig, ["cross 2900 100", "cross 3100 100", "cross 4000 100", "cross 2000 100"])
}

test "the actor may be placed or walk where someone is crossing" {
  var rig = Rig()
  tell(edit rig, ["cross 2000 900", "cross 3000 900", "actor 2000", "actor 3000 100"])
  pass(edit rig, 100)
  expect status(edit rig, "actor") == "3000"
}

test "a full stage is the refusal to give first" {
  var rig = Rig()
  tell(edit rig, ["actor 1000"])
  for i in 0..max_passers { tell(edit rig, ["cross {2000 + i * body_depth} 100"]) }
  expect outcome(edit rig, "cross {each(1000, 2000)} 100") == "too_many_people"
}
