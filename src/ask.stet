// Asks a running watch, and prints its answer.
import io
import ./desk
import ./report { Outcome }

pub fn ask(folder: Path) -> Outcome {
  claim never uses files except [files.read]

  answer = desk.fetch(folder)
  io.write_stdout(answer.text())
  answer.outcome()
}
