// Work that can take seconds, such as solving a cave, is done in a worker.
import worker

// If the worker can't be loaded, it's better to stall for a moment than not to play.
pub fn run<R: Owned + Copy>(job: pure fn() -> R uses nothing) -> R {
  await worker.run(job) else job()
}
