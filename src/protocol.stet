// Turns a datagram into a change to the rig and a reply.
import ./command
import ./cue_list { CueRefusal }
import ./lens { Ring }
import ./refusal { Refusal }
import ./reply
import ./rig { is_setting_out }
import ./senders { Exchange, Senders }
import ./shoot { Shoot }

// Returns the reply, or none for a datagram that shouldn't get one.
pub fn answer<K: Key + Copy + Owned>(
  edit shoot: Shoot,
  edit senders: Senders<K>,
  sender: K,
  datagram: [u8],
) -> Text? {
  // A command that's repeated or overtaken isn't carried out, unless it's a question. Any other is,
  // just once.
  claim if read_request(datagram) is some(asked) {
    if not only_asks(asked.words)
        and asked.number is some(n)
        and (old senders).has_heard(sender, n, old shoot.rig.time) {
      answer_command never called and identical(shoot, old shoot)
    } else {
      answer_command.calls.size == 1
    }
  }

  // A question does nothing to the shoot, so it's safe to answer it any number of times.
  claim if read_request(datagram) is some(asked) and only_asks(asked.words) {
    identical(shoot, old shoot)
  }

  // Only a fresh command that isn't a question changes what's remembered of its sender. A repeat of
  // it renews that, and so does a question with a higher number, however late.
  claim if read_request(datagram) is some(asked) and asked.number is some(n) {
    if not only_asks(asked.words) {
      senders.latest(sender) is some(now)
        and if not (old senders).has_heard(sender, n, old shoot.rig.time) {
          now.number == n and now.command == asked.text() and now.time == shoot.rig.time
        } else if n == now.number and asked.text() == now.command {
          (old senders).latest(sender) is some(was)
            and now == Exchange { ..was, time: shoot.rig.time }
        } else {
          (old senders).latest(sender) == now
        }
    } else if (old senders).latest(sender) is some(was) and n > was.number {
      senders.latest(sender) == Exchange { ..was, time: shoot.rig.time }
    } else {
      identical(senders, old senders)
    }
  } else {
    identical(senders, old senders)
  }

  claim senders.keeps_others(sender, old senders)

  incoming = try read_request(datagram)
  number = incoming.number else return "{answer_command(edit shoot, incoming.words)}\n"

  if command.parse_question(incoming.words) is not none {
    senders.renew(sender, number, shoot.rig.time)
    return "{number} {answer_command(edit shoot, incoming.words)}\n"
  }

  wording = incoming.text()
  text = match senders.judge(sender, number, wording, shoot.rig.time) {
    :stale => return "{number} {reply.error(:stale)}\n"
    :repeat(earlier) => earlier
    :fresh => answer_command(edit shoot, incoming.words)
  }

  // A repeat renews the memory too, since a sender whose replies are lost may go on trying.
  senders.remember(sender, Exchange { number, command: wording, reply: text, time: shoot.rig.time })
  "{number} {text}\n"
}

spec fn only_asks(words: [Str]) -> Bool {
  words.size == 1 and words[0] is "status" | "marks" | "moments" | "cues"
}

type Request { number: Int?, words: List<Str> }

fn Request.text(self) -> Text { @words.join(" ") }

// Returns none for another protocol's datagram, and for a reply, since two servers that answered
// each other's errors would never stop.
fn read_request(datagram: [u8]) -> Request? {
  if not datagram.all(byte => byte is ' '..='~' or byte.is_space()) { return none }
  var words = (try datagram.utf8()).words().list()
  number = (try words.first()).parse_digits(10)
  if number is not none { _ = words.remove(0) }
  if words[..] is ["ok" | "error", ..] { none } else { Request { number, words } }
}

// Carries out a command, and returns its reply.
pub fn answer_command(edit shoot: Shoot, words: [Str]) -> Text {
  claim if only_asks(words) { identical(shoot, old shoot) }

  run(edit shoot, command.parse(words)) catch failure {
    match failure {
      Refusal(refusal) => reply.error(refusal)
      CueRefusal(refused) => reply.cue_error(refused.name, refused.refusal)
    }
  }
}

fn run(edit shoot: Shoot, asked: command.Command) -> Text fails Refusal | CueRefusal {
  claim if fails or asked is :ask(_) { identical(shoot, old shoot) }
  claim if asked is :stop {
    succeeds and every ring: Ring { shoot.rig.is_halted(ring) }
  }

  // A timed move takes its time and its curve, on every ring.
  claim if succeeds and asked is :play(:move(ring, position, timing)) {
    is_setting_out(shoot.rig.motor(ring), position, timing)
  }

  shoot.obey(asked)
  :ask(question) = asked else return reply.picture(shoot.rig)
  match question {
    :status => reply.status(shoot.rig)
    :marks => reply.marks(shoot.rig)
    :moments => reply.moments(shoot.rig)
    :cues => reply.cues(shoot.rig, shoot.cue_list)
  }
}
