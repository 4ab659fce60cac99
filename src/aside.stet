// Does long work without holding up the rest of a watch.
import cores
import tasks

// Runs the job on another thread, and to its end.
pub fn compute<R: Copy + Owned>(job: pure fn() -> R) -> R {
  tasks.uncanceled(forever, () => cores.compute(job)) else panic("it can't be canceled")
}
