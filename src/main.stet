import cli
import error
import io
import net
import tasks
import server/listener
import ./live { Live }
import ./report
import ./rules
import ./session
import ./tally { Tally }

// Lets old clients keep using an upgraded registry service.
type Command =
  | serve(Serve)    // relay requests from the old socket to the service
  | check(Check)    // check a rules file, and list each version's fields
  | report(Report)  // show which versions and fields are still in use

data Serve {
  listen: cli.File,   // the old Unix socket, where clients connect
  service: cli.File,  // the upgraded service's Unix socket
  rules: cli.File,    // the steps between versions
  state: cli.File,    // the folder where the counts of use are kept
}

data Check {
  rules: cli.File,  // the steps between versions
}

data Report {
  rules: cli.File,  // the steps between versions
  state: cli.File,  // the daemon's folder
}

Command is cli.Cli
Report is cli.Cli { rules as "--rules FILE", state as "--state FOLDER" }
Check is cli.Cli { rules as "--rules FILE" }

Serve is cli.Cli {
  listen as "--listen SOCKET",
  service as "--service SOCKET",
  rules as "--rules FILE",
  state as "--state FOLDER"
}

fn main() -> u8 {
  command = cli.read<Command>("interpreter") catch e { return cli.report(e) }
  run(command) catch e { io.report(1, "interpreter: {e}") }
}

fn run(command: Command) -> u8 {
  match command {
    :serve(options) =>
      serve(options.listen, options.service.path(), options.rules.path(), options.state.path())
    :check(options) => check(options.rules.path())
    :report(options) => print_report(options.rules.path(), options.state.path())
  }
}

fn check(file: Path) -> u8 {
  book = rules.load(file)
  for number in book.oldest..=book.newest {
    Console.print("version {number}: {book.versions[number].routes.keys().join(", ")}")
  }

  0
}

fn print_report(rules_file: Path, state: Path) -> u8 {
  io.write_stdout(report.render(tally.load(state), rules.load(rules_file)))
  0
}

fn serve(socket: cli.File, service_socket: Path, rules_file: Path, state: Path) -> u8 {
  book = rules.load(rules_file)
  io.make_folders(state)
  _lock = io.lock("{state}/", 0s) catch io.Error { reason: :busy, .. } {
    fail error.other("another daemon is using {state}")
  }

  with Live = live.Holder.new(book), Tally = tally.resume(state) {
    has_listened = listener.serve(
      net.socket_at(socket.path()),
      0,
      session.options,
      _ => Console.line("listening on {socket}"),
      connection => session.serve(edit connection, service_socket),
      session.send_goodbye,
      background: () => _ =
        tasks.all(() => live.follow(rules_file), () => tally.keep_saving(state)),
    )
    if not has_listened { return 1 }
    tally.save(state)
    0
  }
}
