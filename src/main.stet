import cli
import error
import io
import net
import tasks
import server/listener
import ./live { Live }
import ./old_socket
import ./relay
import ./report
import ./rules
import ./service
import ./session
import ./tally { Tally }
import ./turn { Queues }
import ./unanswered { Unanswered }

// The service is only asked by way of these functions, so their claims cover every request.
claim never uses relay.carry_out except [session.answer]
claim never uses service.ask except [relay.carry_out]
claim never uses service.ask except [relay.Target.send]
claim never uses net.connect_at except [service.ask]

// The rules only change by a reload.
claim never uses live.Holder.replace except [live.follow]

// Lets old clients keep using an upgraded registry service.
type Command =
  | serve(Serve)    // relay requests from the old socket to the service
  | check(Check)    // check a rules file, and list each version's fields
  | report(Report)  // show which versions and fields are still in use

data Serve {
  listen: cli.File,                   // the old Unix socket, where clients connect
  service: cli.File,                  // the upgraded service's Unix socket
  rules: cli.File,                    // the steps between versions
  state: cli.File,                    // the folder where the counts of use are kept
  allow: old_socket.Access = :group,  // who may connect to the old socket
  retry_for: RetrySeconds = 0,        // how long a request waits for a service that's away
}

type RetrySeconds = Int where 0 <= it <= 10

data Check {
  rules: cli.File,  // the steps between versions
}

data Report {
  rules: cli.File,  // the steps between versions
  state: cli.File,  // the daemon's folder
}

Command is cli.Cli
Report is cli.Cli { rules as "--rules FILE", state as "--state FOLDER" }
Check is cli.Cli { rules as "--rules FILE" }

Serve is cli.Cli {
  listen as "--listen SOCKET",
  service as "--service SOCKET",
  rules as "--rules FILE",
  state as "--state FOLDER",
  allow as "--allow",
  retry_for as "--retry-for SECONDS"
}

fn main() -> u8 {
  command = cli.read<Command>("interpreter") catch e { return cli.report(e) }
  run(command) catch e { io.report(1, "interpreter: {e}") }
}

fn run(command: Command) -> u8 {
  match command {
    :serve(options) => serve(options)
    :check(options) => check(options.rules.path())
    :report(options) => print_report(options.rules.path(), options.state.path())
  }
}

fn check(file: Path) -> u8 {
  book = rules.load(file)
  for number in book.oldest..=book.newest {
    Console.print("version {number}: {book.versions[number].fields().join(", ")}")
  }

  0
}

fn print_report(rules_file: Path, state: Path) -> u8 {
  io.write_stdout(report.render(tally.load(state), rules.load(rules_file)))
  0
}

fn serve(options: Serve) -> u8 {
  _ = Reload.wait(-1)  // From here on, a SIGHUP doesn't end the process.
  rules_file = options.rules.path()
  state = options.state.path()
  retry_for = Duration.from_seconds(options.retry_for)
  book = rules.load(rules_file)
  io.make_folders(state)
  _lock = io.lock("{state}/lock", 0s) catch io.Error { reason: :busy, .. } {
    fail error.other("another daemon is using {state}")
  }

  with Live = live.Holder.new(book),
      Tally = tally.resume(state),
      Queues = turn.Tickets.new(),
      Unanswered = unanswered.Backlog.new() {
    socket = old_socket.open(options.listen.path(), options.allow)
    listener.serve_on(
      socket,
      session.options,
      () => Net.accept(socket),
      connection => session.serve(edit connection, options.service.path(), retry_for),
      session.send_goodbye,
      background: () => {
        Console.line("listening on {options.listen}")
        _ = tasks.all(
          () => live.follow(rules_file),
          () => tally.keep_saving(state),
          unanswered.watch,
        )
      },
    )
    tally.save(state)
  }

  0
}
