// Runs each search in a worker, since it can take seconds, or on the page if it can't have one.
import worker

// Nobody waits over five seconds for the worker's script, even if this timer runs a little late.
const longest_wait = 4.5s

// This is true from when the script fails or is overdue, until a worker answers after all.
var is_worker_missing = false

pub fn run<R: Owned + Copy>(search: pure fn() -> R uses nothing) -> R {
  call_worker()
  await until @is_worker_missing or not call_worker.running
  if not @is_worker_missing and await worker.run(search) is some(found) { return found }

  // This lets the page take input between one search and the next.
  await sleep(1ms)
  search()
}

// A job with no work in it takes only as long as the script does, so a long search is never taken
// for a stall. Each search needs one, since the last worker ends if its search is stopped.
action call_worker() {
  skip if running

  @is_worker_missing = await worker.run(() => true) is none
}

task give_up_on_worker {
  run while call_worker.running

  await sleep(longest_wait)
  @is_worker_missing = true
}
