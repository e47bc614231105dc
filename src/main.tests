// These tests run the real main on a simulated network and clock.
import tasks
import server/scenarios { checkpoint, send_sigterm, udp_connect_to, wait, write_bytes }
import ./helpers { field }

with scenarios

fn with_server(scenario: fn()) {
  scenarios.run(main, settings: ["--listen", "127.0.0.1:8090"], scenario)
}

// Sends a datagram, and returns the reply, which is empty if none came.
fn send(client: Str, bytes: [u8]) -> Text {
  udp_connect_to(client, 8090)
  write_bytes(client, bytes, 100ms).bytes().utf8_lossy()
}

test "a reply gives the nearest and farthest sharp distances" {
  with_server(() => {
    expect send("a", "status\n").contains(" focus=1142 near=1118 far=1167 ")
    expect send("a", "dance").starts_with("error bad_command ")
  })
}

test "the simulation keeps time while nobody is asking" {
  with_server(() => {
    wait(5s)
    expect send("a", "status").starts_with("ok time=50")
  })
}

test "replies, other protocols and oversized datagrams get no reply" {
  with_server(() => {
    expect send("a", "error bad_command no") == ""
    expect send("a", "ok time=5") == ""
    expect send("a", "7 error stale no") == ""
    expect send("a", " \n") == ""
    expect send("a", [0, 1, 0, 0, 0x21, 0x12, 0xa4, 0x42]) == ""
    expect send("a", "status".pad_end(1025)) == ""
    expect send("a", "status".pad_end(1024)).starts_with("ok ")
  })
}

test "the server stops promptly when it's told to" {
  with_server(() => {
    since = checkpoint()
    send_sigterm()
    expect since.exit_codes() == [0] and checkpoint().at - since.at < 1000
  })
}

test "a repeated command gets its first reply, and a late one isn't carried out" {
  with_server(() => {
    expect send("a", "1 mount").starts_with("1 ok ")
    first = send("a", "2 calibrate")
    wait(2s)
    expect send("a", "2 calibrate") == first
    expect send("a", "1 mount").starts_with("1 error stale ")
    reply = send("b", "1 status")
    expect field(reply, "focus.state") == "ready" and field(reply, "focus.stalls") == "2"
  })
}

test "a command that's sent again and again for half a minute is still carried out once" {
  with_server(() => {
    first = send("a", "1 calibrate")
    for _ in 0..10 {
      wait(3s)
      expect send("a", "1 calibrate") == first
    }

    expect field(send("a", "2 status"), "focus.stalls") == "2"
  })
}

test "a controller that has restarted is heard after ten seconds, however often it was refused" {
  with_server(() => {
    expect send("a", "7 stop").starts_with("7 ok ")
    for _ in 0..3 {
      wait(3s)
      expect send("a", "1 take").starts_with("1 error stale ")
      expect send("a", "2 status").starts_with("2 ok ")
    }

    wait(1s)
    expect send("a", "1 take").starts_with("1 ok ")
  })
}

test "a run plays while nobody is asking, and a repeated action doesn't start another" {
  with_server(() => {
    for i in 1..=32 { expect send("a", "cue c{i} 1000 take").starts_with("ok ") }
    expect send("a", "cue c33 1000 take").starts_with("error too_many_cues ")
    expect send("a", "cue c1 500 take").starts_with("ok ")
    first = send("a", "7 action")
    expect first.starts_with("7 ok ")
    for line in ["cue c33 5 take", "uncue *", "action"] {
      expect send("a", line).starts_with("error running ")
    }

    wait(2s)
    expect send("a", "7 action") == first
    reply = send("a", "8 cues")
    expect field(reply, "running") == "no" and field(reply, "started") == field(first, "time")
    expect field(reply, "cues").count(":done") == 32
  })
}

test "a cue keeps its millisecond when the server catches up after a quiet time" {
  with_server(() => {
    for line in ["cue enter 1234 actor 600", "cue exit 1301 actor none"] { _ = send("a", line) }
    started = field(send("a", "action"), "time").to_int() else panic("it's a time")
    wait(2s)
    expect field(send("a", "moments"), "moments") == "{started + 1235}-{started + 1301}"
  })
}

test "of three controllers that call action at once, one starts the run" {
  with_server(() => {
    _ = send("a", "cue roll 5000 take")
    replies = simulate(only: [], () => tasks.map_index(3, i => send("c{i}", "1 action")))
    expect replies.count(text => text.starts_with("1 ok ")) == 1
    expect replies.count(text => text.starts_with("1 error running ")) == 2
  })
}

test "of three controllers that send someone across the same spot at once, one succeeds" {
  with_server(() => {
    replies = simulate(only: [], () => tasks.map_index(3, i => send("c{i}", "1 cross 2000 5000")))
    expect replies.count(text => text.starts_with("1 ok ")) == 1
    expect replies.count(text => text.starts_with("1 error occupied ")) == 2
  })
}

type Number = Int where 1 <= it <= 5
type Arrivals = List<Number> where it.size <= 8

// Each command sends someone across at a distance of its own, so a second go would be refused. The
// polls between them have numbers both above and below theirs.
test "two controllers whose datagrams are repeated and reordered each keep their own order" (
  first: Arrivals,
  second: Arrivals,
) {
  with_server(() => {
    _ = simulate(only: [], () => tasks.map_index(2, i => {
      var highest = 0, highest_reply = ""
      for number in if i == 0 { first } else { second } {
        expect send("c{i}", "{6 - number} status").starts_with("{6 - number} ok ")
        reply = send("c{i}", "{number} cross {1000 * number + 500 * i} 60000")
        if number > highest {
          expect reply.starts_with("{number} ok ")
          (highest, highest_reply) = (number, reply)
        } else if number == highest {
          expect reply == highest_reply
        } else {
          expect reply.starts_with("{number} error stale ")
        }
      }
    }))

    // Just those that came ahead of every higher number were carried out.
    for i, arrivals in [first, second] {
      for number in 1..=5 {
        was_in_order = arrivals.first_where(each => each >= number) == number
        reply = send("check", "cross {1000 * number + 500 * i} 1")
        expect reply.starts_with(if was_in_order { "error occupied " } else { "ok " })
      }
    }
  })
}
