import cli
import net
import server/listener
import ./session

// Lets old clients keep using an upgraded registry service.
type Command =
  | serve(Serve)  // relay requests from the old socket to the service

data Serve {
  listen: cli.File,   // the old Unix socket, where clients connect
  service: cli.File,  // the upgraded service's Unix socket
}

Command is cli.Cli
Serve is cli.Cli { listen as "--listen SOCKET", service as "--service SOCKET" }

fn main() -> u8 {
  command = cli.read<Command>("interpreter") catch e { return cli.report(e) }
  match command {
    :serve(options) => serve(options)
  }
}

fn serve(options: Serve) -> u8 {
  has_listened = listener.serve(
    net.socket_at(options.listen.path()),
    0,
    session.options,
    _ => Console.line("listening on {options.listen}"),
    connection => session.serve(edit connection, options.service.path()),
    session.send_goodbye,
  )
  if has_listened { 0 } else { 1 }
}
