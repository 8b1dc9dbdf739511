// How long things take in a page test, for those tests that stop partway through a search.

// A test's worker takes this long over any job.
const job_time = 10ms

// A search is two jobs: an empty one that calls the worker, and then the search itself.
pub const search_time = job_time * 2

// These are counted from the start of a search, and end in the middle of each of its jobs.
pub const until_calling_worker = job_time / 2
pub const until_searching = search_time - job_time / 2

// A person's carry is shown for this long, if it doesn't score.
pub const carry_time = 520ms

// The opponent waits this long at the start of its turn, before it searches.
pub const opponents_pause = 250ms

// After this much looking back, `count` moves have been weighed and the next is half done.
pub fn until_weighed(count: Int) -> Duration { search_time * count + search_time / 2 }
