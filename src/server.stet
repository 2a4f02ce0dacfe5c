// Receives datagrams, and sends each one's reply.
import cores
import net
import queue
import serving
import tasks
import ./files { Active }
import ./protocol

// A search that needs more than this is refused, so that it can't take the laptop's other work
// down.
const search_limits = tasks.Limits { cpu: :total(2s), memory: 256 << 20 }
const max_searches = 8
const max_waiting_searches = 256
const max_lookups = 8

data Datagram { sender: net.Peer, bytes: List<u8>, is_search: Bool }

fn next_datagram(socket: net.Socket) -> tasks.Next<Datagram> {
  var bytes = List<u8>()
  match Udp.receive(socket, edit bytes, protocol.max_datagram_size) {
    :ok(_, sender) => :ok(Datagram { sender, bytes, is_search: protocol.is_search(bytes) })
    :refused | :timed_out => :not_yet
    :closed | :canceled | :malformed => :done
  }
}

// A search runs on a helper thread. A lookup stays on this one, since searches may have all of the
// helpers. Returns none if the server is stopping.
fn reply_within_limits(request: [u8], is_search: Bool) -> Text? {
  stack = Active.current()
  tasks.isolated(limits: search_limits, () => {
    if is_search {
      cores.compute(() => protocol.reply_to(stack, request))
    } else {
      serving.yielding(() => protocol.reply_to(stack, request))
    }
  }) catch stop {
    match stop.reason {
      :cpu | :memory => protocol.refusal(request, :too_costly, "the search is too large")
      :panic => protocol.refusal(request, :internal, "the server has a bug")
      :canceled | :shutdown => none
    }
  }
}

fn handle(socket: net.Socket, request: Datagram) {
  if not protocol.deserves_reply(request.bytes) { return }
  reply = reply_within_limits(request.bytes, request.is_search) else return

  // No request changes anything, so a client whose reply is lost can just ask again.
  _ = Udp.reply(socket, request.sender, reply)
}

// Searches have their own workers, so they can never take all of those that read the socket.
// Returns true if it was canceled, and false if the socket failed.
pub fn serve(socket: net.Socket) -> Bool {
  queue.Queue<Datagram>.new(max_waiting_searches).with_handle(
    searches => tasks.cancel_when(
      () => tasks.workers<Datagram>(
        max_tasks: max_lookups,
        limits: tasks.request_limits,
        () => next_datagram(socket),
        request => {
          if request.is_search {
            // If there's no room it's lost, like a datagram that finds the socket's buffer full.
            _ = queue.try_put(searches, request)
          } else {
            handle(socket, request)
          }
        },
      ),
      () => tasks.workers<Datagram>(
        max_tasks: max_searches,
        limits: tasks.request_limits,
        () => queue.pop(searches),
        request => handle(socket, request),
      ),
    )
  )
  tasks.is_canceled()
}
