// steno --port PORT --base FILE [--personal FILE] [--case FILE]
//
// A UDP server that looks up steno outlines. README.md describes its requests.

import cli
import io
import net
import serving
import tasks
import ./dictionary { Layer }
import ./files { Active, DictionaryFile, Loaded, Reloader }
import ./server

// Only this machine may ask. A case dictionary is confidential, and on an open network a forged
// sender could aim the large replies at someone else.
const host: Host = "127.0.0.1"

data Options is cli.Cli {
  port: net.Port,       // the UDP port to listen on, on this machine
  base: cli.File,       // the base dictionary
  personal: cli.File?,  // the personal dictionary, which overrides the base one
  case: cli.File?,      // the case dictionary, which overrides both
}

fn Options.dictionary_files(self) -> List<DictionaryFile> {
  [(Layer.base, some(@base)), (Layer.personal, @personal), (Layer.case, @case)].filter_map(
    ((layer, given)) => given.map(file => DictionaryFile { layer, path: file.path() })
  )
}

fn main() -> u8 {
  options = cli.read<Options>("steno", reject_repeats: true) catch e { return cli.report(e) }
  (stack, reloader) = files.load_at_startup(options.dictionary_files()) catch e {
    return io.report(2, "steno: {e}")
  }

  _serving = serving.begin()
  socket = net.listen_udp(host, options.port) catch e { return io.report(1, "steno: {e}") }
  port = LocalPort.of_socket(socket) else panic("an open UDP socket has a port")
  Console.line("listening on 127.0.0.1:{port}")
  with Active = Loaded { stack } {
    was_told_to_stop =
      tasks.cancel_when(() => server.serve(socket), () => reload_until_stopped(reloader))
    if was_told_to_stop { 0 } else { io.report(1, "steno: the socket failed") }
  }
}

fn reload_until_stopped(reloader: Reloader) {
  tasks.cancel_when(() => reloader.follow_changes(), () => { _ = Signal.wait_for_term() })
}
