// Opens the socket that the old clients connect to.
import error
import net
import sockets

const backlog = 4096

// Who may connect, besides root. They all reach the service as the daemon's own user.
pub table Access | mode: Int {
  user           | 0o600
  group          | 0o660
  everyone       | 0o666
}

// The mode is set before the socket listens, so that nobody gets in under a looser one.
pub fn open(path: Path, access: Access) -> net.Conn fails error.Error {
  socket = match Sockets.open(:local) {
    :ok(opened) => opened
    :failed(why) => fail cannot_listen(path, why)
  }

  if Sockets.bind(socket, net.socket_at(path), 0) is :failed(why) { fail cannot_listen(path, why) }
  if Sockets.set_permissions(socket, access.mode, none, none) is :failed(why) {
    fail cannot_listen(path, why)
  }

  if Sockets.listen(socket, backlog) is :failed(why) { fail cannot_listen(path, why) }
  socket
}

fn cannot_listen(path: Path, why: sockets.SocketError) -> error.Error {
  error.other("can't listen on {path}: {why}")
}
