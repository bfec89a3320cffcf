// Merges overlapping requests for resized photographs into shared jobs. The server reports what
// happens, and carries out the instructions that each call returns, in order.

import ./jobs { Job, JobId, Jobs }
import ./picture { Flaw, Region, Rendition }
import ./waiters { Ticket, Waiter, Waiters }

// The part of a finished job's picture that shows a crop.
pub data Cutout { job: Job, region: Region }

pub type Source =
  | original         // Decode the photo, and take the rendition's crop.
  | picture(Cutout)  // Take this part of the result of the job that has just finished.

// Scale the source to the rendition's size, and then draw its watermark, if it has one.
pub data Render { job: Job, source: Source }

pub type Answer =
  | picture(JobId)  // Send the result of this job, which has just finished.
  | render_failed
  | refused(Flaw)

pub data Reply { ticket: Ticket, answer: Answer }

pub type Instruction =
  | render(Render)  // Start this job, and call `finish` when it ends.
  | cancel(JobId)   // Stop this job, and throw away whatever it makes.
  | reply(Reply)

pub type Outcome = failed | rendered

// The ticket belongs to a request that's still waiting, so their replies couldn't be told apart.
pub type Misuse = ticket_in_use

pub type Sharer { jobs: Jobs = Jobs.new(), waiters: Waiters = Waiters.new() }

export fn Sharer.new() -> Sharer { Sharer {} }

// Returns how many jobs have been started, and haven't yet finished or been canceled.
export fn Sharer.running_jobs(self) -> Int { @jobs.running.size }

// Returns how many requests are still owed a reply.
export fn Sharer.waiting_requests(self) -> Int { @waiters.all.size }

// Reports a request. One for a picture that can't exist gets its reply at once.
export fn Sharer.request(edit self, ticket: Ticket, wanted: Rendition) -> List<Instruction>
    fails Misuse {
  if @waiters.all.has(ticket) { fail :ticket_in_use }
  if wanted.flaw() is some(flaw) { return [:reply(Reply { ticket, answer: :refused(flaw) })] }

  if (@jobs.making(wanted) else @jobs.source_for(wanted)) is some(job) {
    @waiters.add(ticket, Waiter { wanted, job })
    return []
  }

  job = @jobs.start(first_step(wanted))
  @waiters.add(ticket, Waiter { wanted, job: job.id })
  [:render(Render { job, source: :original })]
}

// Reports that a visitor has gone. Its requests get no replies, and its number can be used again.
export fn Sharer.disconnect(edit self, visitor: u64) -> List<Instruction> {
  var instructions = List<Instruction>()
  for ticket in @waiters.of_visitor(visitor) {
    job = @waiters.remove(ticket).job
    if not @waiters.need(job) {
      @jobs.remove(job)
      instructions.push(:cancel(job))
    }
  }

  instructions
}

// Reports that a job has ended. A job that isn't running is ignored, so it's safe to report one
// that ended just as it was canceled. Only this call's instructions ever name the job's result.
export fn Sharer.finish(edit self, job: JobId, outcome: Outcome) -> List<Instruction> {
  ended = Job { id: job, rendition: @jobs.running.get(job) else return [] }
  @jobs.remove(job)

  answer: Answer = if outcome is :rendered { :picture(job) } else { :render_failed }
  var instructions = List<Instruction>()
  for ticket in @waiters.of_job(job) {
    wanted = @waiters.remove(ticket).wanted
    if wanted == ended.rendition {
      instructions.push(:reply(Reply { ticket, answer }))
    } else if @jobs.making(wanted) is some(own_job) {
      @waiters.add(ticket, Waiter { wanted, job: own_job })
    } else {
      own_job = @jobs.start(wanted)
      @waiters.add(ticket, Waiter { wanted, job: own_job.id })
      source = source_after(ended, outcome, wanted)
      instructions.push(:render(Render { job: own_job, source }))
    }
  }

  instructions
}

// Returns what to make from the original for `wanted`. Nothing can be chained onto a marked
// picture, so its unmarked twin is made first, and the marked one is chained onto that.
fn first_step(wanted: Rendition) -> Rendition {
  unmarked = Rendition { ..wanted, watermark: :unmarked }
  if unmarked.is_source() { unmarked } else { wanted }
}

// A picture whose source has failed goes back to the original. Chaining it again could keep it
// waiting behind one failure after another.
fn source_after(ended: Job, outcome: Outcome, wanted: Rendition) -> Source {
  match outcome {
    :rendered => :picture(Cutout { job: ended, region: ended.rendition.region_of(wanted.crop) })
    :failed => :original
  }
}
