// Lets a test drive a rig with the protocol's own words.
import ./protocol
import ./rig { Rig }

pub fn ask(edit rig: Rig, line: Str) -> Text {
  protocol.answer_command(edit rig, line.words().list())
}

// Sends commands that have to be accepted.
pub fn tell(edit rig: Rig, lines: [Str]) {
  for line in lines {
    reply = ask(edit rig, line)
    if not reply.starts_with("ok ") { panic("{line}: {reply}") }
  }
}

// Returns the code of a command's error, or "ok".
pub fn outcome(edit rig: Rig, line: Str) -> Text {
  reply = ask(edit rig, line)
  if reply.starts_with("ok ") { "ok" } else { reply.words().get(1) else "" }
}

// Returns the values of these fields of the status, with spaces between them.
pub fn status(edit rig: Rig, names: Str) -> Text {
  reply = ask(edit rig, "status")
  names.words().map(name => field(reply, name)).join(" ")
}

pub fn field(reply: Str, name: Str) -> Text {
  for word in reply.words() {
    if word.strip_prefix("{name}=") is some(value) { return value }
  }

  panic("there's no {name} in {reply}")
}

pub fn pass(edit rig: Rig, ms: Int) {
  for _ in 0..ms { rig.tick() }
}

// Marks the focus ring at each position with the barrel's reading.
pub fn set_marks(edit rig: Rig, marks: [(Str, Int)]) {
  for (name, position) in marks {
    tell(edit rig, ["move focus {position}"])
    pass(edit rig, 700)
    tell(edit rig, ["mark {name}"])
  }
}

pub fn calibrated_rig() -> Rig {
  var rig = Rig()
  tell(edit rig, ["calibrate"])
  pass(edit rig, 2000)
  rig
}
