// Does long work while the rest of a watch goes on. `meanwhile` is called every few milliseconds
// until the work is done, and each call runs to its end.
import cores
import tasks

const pause = 10ms

// Runs the job as another task, so it has to wait or yield often.
pub fn run<R: Owned, E>(job: concurrent fn() -> R fails E, meanwhile: fn() fails E) -> R {
  tasks.uncanceled(forever, () => {
    tasks.all(
      () => {
        tasks.uncanceled(forever, meanwhile)
        while tasks.sleep(pause) is :woke { tasks.uncanceled(forever, meanwhile) }
      },
      () => {
        done = job()
        tasks.cancel_siblings()
        done
      },
    ).1
  })
}

// Runs the job on another thread.
pub fn compute<R: Copy + Owned, E>(job: pure fn() -> R, meanwhile: fn() fails E) -> R {
  run(() => cores.compute(job), meanwhile) else panic("it's only canceled by a failure")
}
