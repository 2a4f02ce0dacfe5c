// steno --port PORT
//
// A UDP server that looks up steno outlines. README.md describes its requests.

import cli
import io
import net
import serving
import tasks
import ./server

// Only this machine may ask. A case dictionary is confidential, and on an open network a forged
// sender could aim the large replies at someone else.
const host: Host = "127.0.0.1"

data Options is cli.Cli {
  port: net.Port,  // the UDP port to listen on, on this machine
}

fn main() -> u8 {
  options = cli.read<Options>("steno") catch e { return cli.report(e) }
  _serving = serving.begin()
  socket = net.listen_udp(host, options.port) catch e { return io.report(1, "steno: {e}") }
  port = LocalPort.of_socket(socket) else panic("an open UDP socket has a port")
  Console.line("listening on 127.0.0.1:{port}")
  was_told_to_stop =
    tasks.cancel_when(() => server.serve(socket), () => { _ = Signal.wait_for_term() })
  if was_told_to_stop { 0 } else { io.report(1, "steno: the socket failed") }
}
