import ./helpers { ask, calibrated_rig, field, pass, status, tell }
import ./rig { Rig }

fn moments(edit rig: Rig) -> Text { field(ask(edit rig, "moments"), "moments") }

test "the actor is sharp from the near limit to the far one, and an empty stage is never soft" {
  var rig = Rig()
  (actor, soft) =
    each(("1117", "yes"), ("1118", "no"), ("1167", "no"), ("1168", "yes"), ("none", "no"))
  tell(edit rig, ["actor {actor}"])
  expect status(edit rig, "near far soft") == "1118 1167 {soft}"
}

test "a soft moment between two replies is reported, until the next take" {
  var rig = calibrated_rig()
  tell(edit rig, ["actor 1142", "actor 1242 100"])
  pass(edit rig, 100)
  tell(edit rig, ["actor 1142 100"])
  pass(edit rig, 500)
  tell(edit rig, ["mount"])
  expect status(edit rig, "soft soft_moments soft_ms") == "no 1 149"
  expect moments(edit rig) == "2026-2174"
  tell(edit rig, ["take"])
  expect status(edit rig, "soft_moments soft_ms") == "0 0" and moments(edit rig) == "none"
}

test "a long take lists its latest moments, and counts them all" {
  var log = SoftLog()
  for i in 0..100 {
    log.record(10 * i)
    log.record(10 * i + 1)
  }

  expect log.count == 100 and log.total_ms == 200
  expect log.latest
    == List.filled_by(40, i => SoftMoment { first: 600 + 10 * i, last: 601 + 10 * i })
}
