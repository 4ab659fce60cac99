// Asks a running watch, and prints its answer.
import io
import ./desk
import ./report { Outcome }
import ./workers { Pid }

pub data Request {
  pids: List<Pid>,  // the workers to ask about, or none for them all
  only_order: Bool,
}

pub fn ask(folder: Path, request: Request) -> Outcome {
  claim never uses files except [files.read]

  answer = desk.fetch(folder)
  for pid in Set.of(request.pids) {
    if not answer.has_worker(pid) { Log.line("halfold: process {pid} isn't a worker") }
  }

  io.write_stdout(
    if request.only_order { answer.bare_order(request.pids) } else { answer.text(request.pids) }
  )
  answer.outcome(request.pids)
}
