import ./helpers { ask, calibrated_rig, field, fields, pass, status, tell }
import ./rig { Rig }

test "the actor is sharp from the near limit to the far one, and an empty stage is never soft" {
  var rig = Rig()
  (actor, soft) =
    each(("1117", "yes"), ("1118", "no"), ("1167", "no"), ("1168", "yes"), ("none", "no"))
  tell(edit rig, ["actor {actor}"])
  expect status(edit rig, "near far soft") == "1118 1167 {soft}"
}

test "a soft moment between two replies is reported, until the next take" {
  var rig = calibrated_rig()
  tell(edit rig, ["actor 1142", "actor 1242 100"])
  pass(edit rig, 100)
  tell(edit rig, ["actor 1142 100"])
  pass(edit rig, 500)
  tell(edit rig, ["mount"])
  expect status(edit rig, "soft soft_moments soft_ms") == "no 1 149"
  expect fields(edit rig, "moments", "moments") == "2026-2174"
  tell(edit rig, ["take"])
  expect status(edit rig, "soft_moments soft_ms") == "0 0"
    and fields(edit rig, "moments", "moments") == "none"
}

test "a long take lists its latest moments, and counts them all" {
  var log = SoftLog()
  for i in 0..100 {
    log.record(10 * i)
    log.record(10 * i + 1)
  }

  expect log.count == 100 and log.total_ms == 200
  expect log.latest
    == List.filled_by(40, i => SoftMoment { first: 600 + 10 * i, last: 601 + 10 * i })
}

type Near = Int where 1050 <= it <= 1250
type Short = Int where 0 <= it <= 30
type Position = Int where 2900 <= it <= 3100
type Change = walks(Near, time: Short) | leaves | pulls(Position) | crosses(time: Short) | new_take
type Changes = List<(Change, Short)> where it.size <= 20

fn number(reply: Str, name: Str) -> Int? { field(reply, name).to_int() }

test "one reply at the end reports what a reply each millisecond would have" (changes: Changes) {
  var rig = calibrated_rig(), soft_times = List<Int>()
  for (change, pause) in changes {
    match change {
      :walks(to, time) =>
        tell(edit rig, [if rig.stage.actor() is none { "actor {to}" } else { "actor {to} {time}" }])
      :leaves => tell(edit rig, ["actor none"])
      :pulls(position) => tell(edit rig, ["move focus {position}"])
      :crosses(time) => _ = ask(edit rig, "cross 600 {time}")
      :new_take => {
        tell(edit rig, ["take"])
        soft_times.clear()
      }
    }

    for _ in 0..pause {
      rig.tick()
      reply = ask(edit rig, "marks")
      is_soft = number(reply, "actor") is some(actor)
        and number(reply, "near") is some(near)
        and number(reply, "far") is some(far)
        and (actor < near or actor > far)
      expect field(reply, "soft") == if is_soft { "yes" } else { "no" }
      if is_soft { soft_times.push(rig.time) }
    }
  }

  firsts = soft_times.filter(time => not soft_times.has(time - 1))
  lasts = soft_times.filter(time => not soft_times.has(time + 1))
  listed = List.filled_by(firsts.size, i => "{firsts[i]}-{lasts[i]}").last_items(40).join(",")
  expect status(edit rig, "soft_moments soft_ms") == "{firsts.size} {soft_times.size}"
  expect fields(edit rig, "moments", "moments") == if firsts.is_empty() { "none" } else { listed }
}
