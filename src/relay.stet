// Carries out one client's request by asking the service in the newest version.
import ./problem { Problem }
import ./protocol { Outcome, Request }
import ./rules { Rules }
import ./service

pub fn carry_out(socket: Path, book: Rules, request: Request) -> Outcome fails Problem {
  spoken = book.versions.get(request.version) else fail Problem.unknown_version(request.version)
  outcome = ask(socket, Request { ..request, version: book.newest })
  Outcome { ..outcome, version: request.version, record: outcome.record.map(r => spoken.view(r)) }
}

fn ask(socket: Path, request: Request) -> Outcome fails Problem {
  reply = service.ask(socket, request) catch _ {
    fail Problem.unavailable("the service didn't answer, and nothing was changed")
  }

  match take reply {
    :done(outcome) => outcome
    :rejected(rejection) => fail Problem.rejected(rejection)
  }
}
