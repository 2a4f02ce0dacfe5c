// steno --port PORT --base FILE [--personal FILE] [--case FILE]
//
// A UDP server that looks up steno outlines. README.md describes its requests.

import cli
import io
import net
import serving
import tasks
import ./files { Active, Loaded, Source }
import ./server
import ./stack { Stack }

// Only this machine may ask. A case dictionary is confidential, and on an open network a forged
// sender could aim the large replies at someone else.
const host: Host = "127.0.0.1"

data Options is cli.Cli {
  port: net.Port,       // the UDP port to listen on, on this machine
  base: cli.File,       // the base dictionary
  personal: cli.File?,  // the personal dictionary, which overrides the base one
  case: cli.File?,      // the case dictionary, which overrides both
}

fn Options.sources(self) -> List<Source> {
  var sources: List<Source> = [Source { layer: :base, path: @base.path() }]
  if @personal is some(file) { sources.push(Source { layer: :personal, path: file.path() }) }
  if @case is some(file) { sources.push(Source { layer: :case, path: file.path() }) }
  sources
}

fn main() -> u8 {
  options = cli.read<Options>("steno", reject_repeats: true) catch e { return cli.report(e) }
  var pipes = List<Source>(), sources = List<Source>()
  for source in options.sources() {
    if source.is_piped() { pipes.push(source) } else { sources.push(source) }
  }

  piped = files.load(pipes) catch e { return io.report(2, "steno: {e}") }
  stack = files.load(sources, piped) catch e { return io.report(2, "steno: {e}") }
  _serving = serving.begin()
  socket = net.listen_udp(host, options.port) catch e { return io.report(1, "steno: {e}") }
  port = LocalPort.of_socket(socket) else panic("an open UDP socket has a port")
  Console.line("listening on 127.0.0.1:{port}")
  with Active = Loaded { stack } {
    was_told_to_stop =
      tasks.cancel_when(() => server.serve(socket), () => reload_until_stopped(sources, piped))
    if was_told_to_stop { 0 } else { io.report(1, "steno: the socket failed") }
  }
}

fn reload_until_stopped(sources: [Source], piped: Stack) {
  tasks.cancel_when(
    () => files.follow_changes(sources, piped),
    () => { _ = Signal.wait_for_term() },
  )
}
