// Decides what a new request waits for.

part of renditions

// Returns what a new request has to wait for, or none if it can start a decode now.
fn Sharer.choose_wait(self, wanted: Rendition) -> Wait? {
  proved require is_possible(wanted)
  claim if result is some(awaits) { fits_in(self, wanted, awaits) }

  // A request for a queued retry's picture is a retry too, so that the two will share a job.
  if @waiters.any_await_own_decode(wanted) { return :own_decode }
  if (@jobs.making(wanted) else @jobs.source_for(wanted)) is some(job) { return :job(job) }

  // A new decode needs room, and never goes ahead of the queue.
  if @has_room() and @queued_requests() == 0 { return none }
  if wanted.is_enlargement() { :own_decode } else { :any_decode }
}

// Returns what to make from the original for `wanted`. Nothing can be chained onto a marked
// picture, so its unmarked twin is made first, and the marked one is chained onto that.
fn first_step(wanted: Rendition) -> Rendition {
  if wanted.is_enlargement() { wanted } else { wanted.twin() }
}
