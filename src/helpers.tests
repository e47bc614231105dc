// Lets a test drive a shoot, or a rig that has no cues, with the protocol's own words.
import ./protocol
import ./rig { Rig }
import ./shoot { Shoot }

pub trait Driven {
  answer(edit self, words: [Str]) -> Text
  pass_one_ms(edit self)
}

pub Shoot is Driven {
  fn answer(edit self, words: [Str]) -> Text { protocol.answer_command(edit self, words) }
  fn pass_one_ms(edit self) { @tick() }
}

pub Rig is Driven {
  fn answer(edit self, words: [Str]) -> Text {
    var shoot = Shoot(self)
    reply = protocol.answer_command(edit shoot, words)
    self = shoot.rig
    reply
  }

  fn pass_one_ms(edit self) { @tick() }
}

pub fn ask(edit rig: any Driven, line: Str) -> Text { rig.answer(line.words().list()) }

// Sends commands that have to be accepted.
pub fn tell(edit rig: any Driven, lines: [Str]) {
  for line in lines {
    reply = ask(edit rig, line)
    if not reply.starts_with("ok ") { panic("{line}: {reply}") }
  }
}

// Returns the code of a command's error, or "ok".
pub fn outcome(edit rig: any Driven, line: Str) -> Text {
  reply = ask(edit rig, line)
  if reply.starts_with("ok ") { "ok" } else { reply.words().get(1) else "" }
}

// Sends a line, and returns the values of these fields of its reply, with spaces between them.
pub fn fields(edit rig: any Driven, line: Str, names: Str) -> Text {
  reply = ask(edit rig, line)
  names.words().map(name => field(reply, name)).join(" ")
}

pub fn status(edit rig: any Driven, names: Str) -> Text { fields(edit rig, "status", names) }

pub fn field(reply: Str, name: Str) -> Text {
  for word in reply.words() {
    if word.strip_prefix("{name}=") is some(value) { return value }
  }

  panic("there's no {name} in {reply}")
}

pub fn pass(edit rig: any Driven, ms: Int) {
  for _ in 0..ms { rig.pass_one_ms() }
}

// Marks the focus ring at each position with the barrel's reading.
pub fn set_marks(edit rig: Rig, marks: [(Str, Int)]) {
  for (name, position) in marks {
    tell(edit rig, ["move focus {position}"])
    pass(edit rig, 700)
    tell(edit rig, ["mark {name}"])
  }
}

// Mounts a lens with these settings, and gives it `wait` milliseconds to be calibrated.
pub fn calibrated_rig(settings: Str = "", wait: Int = 2000) -> Rig {
  var rig = Rig()
  tell(edit rig, ["mount {settings}", "calibrate"])
  pass(edit rig, wait)
  rig
}

// Returns README.md's rig: the default zoom, with `cup`, `door` and `gate`, where focus is.
pub fn marked_rig() -> Rig {
  var rig = calibrated_rig()
  set_marks(edit rig, [("cup", 1500), ("door", 3000), ("gate", 4500)])
  rig
}

// Returns a rig with a 100 mm prime, whose focus is preset on `door` at 2,457 mm. `cup` is at
// 711 mm.
pub fn preset_rig() -> Rig {
  var rig = calibrated_rig("focal=100")
  set_marks(edit rig, [("cup", 1500), ("door", 4500)])
  rig
}
