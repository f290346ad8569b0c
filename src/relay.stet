// Carries out one client's request by asking the service.
import ./problem { Problem }
import ./protocol { Outcome, Request }
import ./service

pub fn carry_out(socket: Path, request: Request) -> Outcome fails Problem {
  reply = service.ask(socket, request) catch _ {
    fail Problem.unavailable("the service didn't answer, and nothing was changed")
  }

  match take reply {
    :done(outcome) => outcome
    :rejected(rejection) => fail Problem.rejected(rejection)
  }
}
