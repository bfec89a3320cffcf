// Merges overlapping requests for resized photographs into shared jobs. The server reports what
// happens, and carries out the instructions that each call returns, in order.

import ./multimap { MultiMap }
import ./picture { Flaw, Rendition }

// Names a request. The server chooses both numbers: one for the connection, and one that tells
// apart the requests that are waiting on it.
pub data Ticket { visitor: u64, request: u64 }

// A Sharer never gives two jobs the same id.
pub type JobId = Int

pub data Job { id: JobId, rendition: Rendition }

pub type Answer =
  | picture(JobId)  // Send the result of this job, which has just finished.
  | render_failed
  | refused(Flaw)

pub data Reply { ticket: Ticket, answer: Answer }

pub type Instruction =
  | render(Job)    // Start this job, and call `finish` when it ends.
  | cancel(JobId)  // Stop this job, and throw away whatever it makes.
  | reply(Reply)

pub type Outcome = failed | rendered

// The ticket belongs to a request that's still waiting, so their replies couldn't be told apart.
pub type Misuse = ticket_in_use

// A request that has had no reply yet, and the running job that it waits for.
type Waiter { wanted: Rendition, job: JobId }

pub type Sharer {
  next_id: JobId = 1,
  jobs: Map<JobId, Rendition> = Map(),
  job_making: Map<Rendition, JobId> = Map(),
  waiters: Map<Ticket, Waiter> = Map(),
  tickets_by_job: MultiMap<JobId, Ticket> = MultiMap.new(),
  tickets_by_visitor: MultiMap<u64, Ticket> = MultiMap.new(),
}

export fn Sharer.new() -> Sharer { Sharer {} }

// Returns how many jobs have been started, and haven't yet finished or been canceled.
export fn Sharer.running_jobs(self) -> Int { @jobs.size }

// Returns how many requests are still owed a reply.
export fn Sharer.waiting_requests(self) -> Int { @waiters.size }

// Reports a request. One for a picture that can't exist gets its reply at once.
export fn Sharer.request(edit self, ticket: Ticket, wanted: Rendition) -> List<Instruction>
    fails Misuse {
  if @waiters.has(ticket) { fail :ticket_in_use }
  if wanted.flaw() is some(flaw) { return [:reply(Reply { ticket, answer: :refused(flaw) })] }

  if @job_making.get(wanted) is some(job) {
    @wait(ticket, wanted, job)
    return []
  }

  job = @start(wanted)
  @wait(ticket, wanted, job.id)
  [:render(job)]
}

// Reports that a visitor has gone. Its requests get no replies, and its number can be used again.
export fn Sharer.disconnect(edit self, visitor: u64) -> List<Instruction> {
  var instructions = List<Instruction>()
  for ticket in @tickets_by_visitor.remove_key(visitor) {
    waiter = @waiters.swap_remove(ticket) else panic("a visitor's tickets are all waiting")
    @tickets_by_job.remove(waiter.job, ticket)
    if not @tickets_by_job.has_key(waiter.job) {
      @forget(waiter.job)
      instructions.push(:cancel(waiter.job))
    }
  }

  instructions
}

// Reports that a job has ended. A job that isn't running is ignored, so it's safe to report one
// that ended just as it was canceled.
export fn Sharer.finish(edit self, job: JobId, outcome: Outcome) -> List<Instruction> {
  if not @jobs.has(job) { return [] }
  @forget(job)

  answer: Answer = if outcome is :rendered { :picture(job) } else { :render_failed }
  var instructions = List<Instruction>()
  for ticket in @tickets_by_job.remove_key(job) {
    @waiters.swap_remove(ticket)
    @tickets_by_visitor.remove(ticket.visitor, ticket)
    instructions.push(:reply(Reply { ticket, answer }))
  }

  instructions
}

fn Sharer.start(edit self, rendition: Rendition) -> Job {
  job = Job { id: @next_id, rendition }
  @next_id += 1
  @jobs[job.id] = rendition
  @job_making[rendition] = job.id
  job
}

fn Sharer.forget(edit self, job: JobId) {
  rendition = @jobs.swap_remove(job) else panic("only a running job is forgotten")
  @job_making.swap_remove(rendition)
}

fn Sharer.wait(edit self, ticket: Ticket, wanted: Rendition, job: JobId) {
  @waiters[ticket] = Waiter { wanted, job }
  @tickets_by_job.add(job, ticket)
  @tickets_by_visitor.add(ticket.visitor, ticket)
}
