import ./helpers { ask, calibrated_rig, field, pass, preset_rig, status, tell }
import ./rig { Rig }

// A server with no socket, whose controllers are known by number.
type Link { shoot: Shoot = Shoot(preset_rig()), history: Senders<Int> = Senders() }

fn Link.deliver(edit self, datagram: [u8], sender: Int = 0) -> Text? {
  answer(edit @shoot, edit @history, sender, datagram)
}

// Sends a line that has to get a reply.
fn Link.send(edit self, line: Str, sender: Int = 0) -> Text {
  @deliver(line, sender) else panic("it's a command")
}

type Few = Int where 0 <= it <= 3

test "any datagram gets one line or nothing" (start: Few, rest: List<u8>) {
  var link = Link { shoot: Shoot(Rig()) }
  datagram = concat([["", "1 ", "mount focal=", "pull "][start], rest])
  if link.deliver(datagram) is some(text) { expect text.ends_with("\n") and text.count("\n") == 1 }
}

// Sums of these fall on both sides of the ten seconds for which a sender is remembered.
table Pause | ms: Int {
  no_time   | 0
  moment    | 1
  long      | 4999
  longer    | 5000
}

type Sender = Int where 0 <= it <= 1
type Question = status | marks | moments | cues

// The sender may poll before the pause that comes before its command.
data Delivery { pause: Pause, sender: Sender, poll: (Few, Question)?, number: Few, text: Bool }
type Deliveries = List<Delivery> where it.size <= 16

// A command that got an ok, and when its ten seconds began.
data Accepted { sender: Sender, number: Few, line: Text, reply: Text, time: Int }

test "repeated and reordered datagrams get the answers that README.md gives" (all: Deliveries) {
  var link = Link { shoot: Shoot(Rig()) }, accepted = List<Accepted>()
  for Delivery { pause, sender, poll, number, text } in all {
    tell(edit link.shoot, ["actor none"])  // So only this datagram can place an actor.
    if poll is some((n, question)) {
      fresh = ask(edit link.shoot, question.name)
      expect link.send("{n} {question.name}", sender) == "{n} {fresh}\n"
      if accepted.last_where(each => each.sender == sender) is some(latest) and n > latest.number {
        accepted.push(Accepted { ..latest, time: link.shoot.rig.time })
      }
    }

    pass(edit link.shoot, pause.ms)
    line = "{number} actor {if text { 1000 } else { 2000 }}"
    got = link.send(line, sender)

    recent =
      accepted.filter(each => each.sender == sender and link.shoot.rig.time - each.time < 10_000)
    is_new = recent.all(each => each.number < number)
    expect (link.shoot.rig.stage.actor() is not none) == is_new
    if is_new {
      expect got.starts_with("{number} ok time={link.shoot.rig.time} ")
    } else if recent.last() is some(latest) and latest.line == line {
      expect got == latest.reply
    } else {
      expect got.starts_with("{number} error stale ")
      continue
    }

    accepted.push(Accepted { sender, number, line, reply: got, time: link.shoot.rig.time })
  }
}

test "a numbered command that was refused isn't carried out by a late copy" {
  var link = Link { shoot: Shoot(Rig()) }
  first = link.send("1 move focus 5")
  tell(edit link.shoot, ["calibrate"])
  pass(edit link.shoot, 2000)
  expect first.starts_with("1 error uncalibrated ")
  expect link.send("1 move focus 5") == first
  expect link.shoot.rig.focus_eta() == 0
}

test "a repeat of an order from before the run skips no cue" {
  var link = Link { shoot: Shoot(calibrated_rig()) }
  first = link.send("1 stop")
  tell(edit link.shoot, ["cue dim 5 move iris 100", "action"])
  expect link.send("1 stop") == first
  expect link.shoot.cue_list.is_running()
}

test "a stop that's sent again after a poll still stops the ring" {
  var link = Link {}
  expect link.send("1 pull cup 2000").starts_with("1 ok ")
  pass(edit link.shoot, 500)
  expect field(link.send("3 status"), "focus.state") == "moving"
  first = link.send("2 stop")
  expect first.starts_with("2 ok ")
  pass(edit link.shoot, 100)
  expect link.send("4 status").starts_with("4 ok ")
  expect link.send("2 stop") == first
  expect link.send("1 pull cup 2000").starts_with("1 error stale ")
  again = link.send("3 status")
  expect again.starts_with("3 ok ") and field(again, "focus.state") == "ready"
  pass(edit link.shoot, 2400)
  expect status(edit link.shoot, "focus.position") == "3750"
}

test "a question uses up no number, and a later order still overtakes a stop" {
  var link = Link {}
  _ = link.send("1 pull cup 2000")
  pass(edit link.shoot, 500)
  _ = link.send("3 pull door 1000")
  expect link.send("4 cues").starts_with("4 ok ")
  expect link.send("2 stop").starts_with("2 error stale ")
  expect link.send("4 move iris 100").starts_with("4 ok ")
  pass(edit link.shoot, 1000)
  expect status(edit link.shoot, "focus.position iris.position") == "4500 100"
}

test "only a question with a higher number keeps a late copy from being carried out" {
  var link = Link {}
  first = link.send("1 actor 2000")
  _ = link.send("actor 3000")
  pass(edit link.shoot, 9000)
  _ = link.send("2 status")
  pass(edit link.shoot, 9000)
  expect link.send("1 actor 2000") == first and status(edit link.shoot, "actor") == "3000"
  pass(edit link.shoot, 9000)
  expect link.send("1 status").starts_with("1 ok time={link.shoot.rig.time} ")
  pass(edit link.shoot, 1000)
  expect link.send("1 actor 2000").starts_with("1 ok ")
  expect status(edit link.shoot, "actor") == "2000"
}

test "a question with a higher number starts the ten seconds again after they've run out" {
  var link = Link {}
  first = link.send("5 actor 2000")
  pass(edit link.shoot, 30_000)
  _ = link.send("6 {each(Question.all).name}")
  pass(edit link.shoot, 9999)
  expect link.send("4 stop").starts_with("4 error stale ")
  expect link.send("5 actor 2000") == first
}

test "with anything after its word, it isn't a question, and uses up its number" {
  var link = Link {}
  line = "2 {each(Question.all).name} now"
  expect link.send(line).starts_with("2 error bad_command ")
  expect link.send("2 stop").starts_with("2 error stale ")
  expect link.send("3 stop").starts_with("3 ok ")
  expect link.send(line).starts_with("2 error stale ")
}

test "leading zeros and spaces don't hide a repeat, and a number by itself is used up" {
  var link = Link {}
  first = link.send("007 actor 2000")
  expect first.starts_with("7 ok ")
  _ = link.send("actor 3000")
  expect link.send("7  actor   2000") == first
  expect field(link.send("status"), "actor") == "3000"
  expect link.send("8").starts_with("8 error bad_command ")
  expect link.send("8 stop").starts_with("8 error stale ")
  expect link.send("0 marks").starts_with("0 ok ")
}
