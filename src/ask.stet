// Asks a running watch, and prints its answer.
import io
import tasks
import ./answer { Answer }
import ./desk
import ./report { Lists, Outcome }
import ./workers { Pid, Ticks }

pub data Request {
  pids: List<Pid>,  // the workers to ask about, or none for them all
  only_order: Bool,
  lists: Lists,
  wait: Duration?,
}

const time_between_questions = 500ms

// The watch keeps nothing for a wait, so one that's frozen or killed costs it nothing.
fn wait_until_well(folder: Path, wait: Duration) -> Answer {
  deadline = Clock.monotonic() + wait
  var watch_began: Ticks? = none
  loop {
    is_last = Clock.monotonic() >= deadline
    answer = desk.fetch(folder)
    if watch_began is some(first) and first != answer.watch_began { fail desk.no_answer(folder) }
    watch_began = answer.watch_began
    if is_last or answer.outcome_of_wait() is :clean { return answer }
    _ = tasks.sleep(min(time_between_questions, deadline - Clock.monotonic()))
  }
}

pub fn ask(folder: Path, request: Request) -> Outcome {
  claim never uses files except [files.read]

  answer = if request.wait is some(wait) {
    wait_until_well(folder, wait)
  } else {
    desk.fetch(folder)
  }

  for gap in answer.doubts.gaps { gap.warn() }
  for pid in Set.of(request.pids) {
    if not answer.has_worker(pid) { Log.line("halfold: process {pid} isn't a worker") }
  }

  io.write_stdout(
    if request.only_order {
      answer.bare_order(request.pids)
    } else {
      answer.text(request.pids, request.lists)
    }
  )
  if request.wait is none { answer.outcome(request.pids) } else { answer.outcome_of_wait() }
}
