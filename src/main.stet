// focus-motors --listen HOST:PORT
//
// Simulates a lens and its motors in real time, and takes commands over UDP. README.md has the
// protocol. One task owns the rig, so commands from several controllers take effect one by one.
must only panic explicitly

import cli
import io
import net
import serving
import tasks
import ./protocol
import ./rig { Rig }
import ./senders { Senders }
import ./shoot { Shoot }

// A longer datagram is dropped.
const max_request_size = 1024

// The rig is brought up to date this often when nobody is asking, so that the first command after a
// quiet night doesn't have to wait for it.
const catch_up_interval = 100ms

data Options is cli.Cli {
  listen: net.Address,  // where controllers send their commands
}

// Returns true if it was canceled, and false if the socket failed.
fn serve(socket: net.Socket) -> Bool {
  started = Clock.monotonic()
  var shoot = Shoot(Rig()), senders = Senders<net.Peer>()
  loop {
    var datagram = List<u8>()
    received = tasks.limit_waits(
      catch_up_interval,
      () => Udp.receive(socket, edit datagram, max_request_size),
    )
    if tasks.is_canceled() { return true }

    now = (Clock.monotonic() - started).ms()
    while shoot.rig.time < now { shoot.tick() }

    match received {
      :ok(_, sender) => {
        // A reply that can't be sent is like one that's lost, and the controller asks again.
        if protocol.answer(edit shoot, edit senders, sender, datagram) is some(reply) {
          _ = Udp.reply(socket, sender, reply)
        }
      }
      :timed_out | :canceled | :refused => {}
      :closed | :malformed => return false
    }
  }
}

fn main() -> u8 {
  Options { listen: address } = cli.read<Options>("focus-motors") catch e { return cli.report(e) }
  _serving = serving.begin()
  socket = net.listen_udp(address.host, address.port) catch e {
    return io.report(1, "focus-motors: {e}")
  }

  port =
    LocalPort.of_socket(socket) else return io.report(1, "focus-motors: the socket has no port")
  Console.line("listening on {address.line_with_port(port)}")
  was_told_to_stop = tasks.cancel_when(() => serve(socket), () => { _ = Signal.wait_for_term() })
  if was_told_to_stop { 0 } else { io.report(1, "focus-motors: the socket failed") }
}
