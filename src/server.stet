// Receives datagrams, and sends each one's reply.
import net
import tasks
import ./protocol
import ./stack { Stack }

data Datagram { sender: net.Peer, bytes: List<u8> }

fn next_datagram(socket: net.Socket) -> tasks.Next<Datagram> {
  var bytes = List<u8>()
  match Udp.receive(socket, edit bytes, protocol.max_datagram_size) {
    :ok(_, sender) => :ok(Datagram { sender, bytes })
    :refused | :timed_out => :not_yet
    :closed | :canceled | :malformed => :done
  }
}

fn handle(socket: net.Socket, stack: Stack, request: Datagram) {
  if not protocol.deserves_reply(request.bytes) { return }

  // No request changes anything, so a client whose reply is lost can just ask again.
  _ = Udp.reply(socket, request.sender, protocol.reply_to(stack, request.bytes))
}

// Returns true if it was canceled, and false if the socket failed.
pub fn serve(socket: net.Socket, stack: Stack) -> Bool {
  tasks.workers<Datagram>(
    limits: tasks.request_limits,
    () => next_datagram(socket),
    request => handle(socket, stack, request),
  )
  tasks.is_canceled()
}
