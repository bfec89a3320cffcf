// Merges overlapping requests for resized photographs into shared jobs. The server reports what
// happens, and carries out the instructions that each call returns, in order.

import ./multimap { MultiMap }
import ./picture { Flaw, Photo, Region, Rendition }

// Names a request. The server chooses both numbers: one for the connection, and one that tells
// apart the requests that are waiting on it.
pub data Ticket { visitor: u64, request: u64 }

// A Sharer never gives two jobs the same id.
pub type JobId = Int

pub data Job { id: JobId, rendition: Rendition }

// The part of a finished job's picture that shows a crop.
pub data Cutout { job: Job, region: Region }

pub type Source =
  | original         // Decode the photo, and take the rendition's crop.
  | picture(Cutout)  // Take this part of the result of the job that has just finished.

// Scale the source to the rendition's size, and then draw its watermark, if it has one.
pub data Render { job: Job, source: Source }

pub type Answer =
  | picture(JobId)  // Send the result of this job, which has just finished.
  | render_failed
  | refused(Flaw)

pub data Reply { ticket: Ticket, answer: Answer }

pub type Instruction =
  | render(Render)  // Start this job, and call `finish` when it ends.
  | cancel(JobId)   // Stop this job, and throw away whatever it makes.
  | reply(Reply)

pub type Outcome = failed | rendered

// The ticket belongs to a request that's still waiting, so their replies couldn't be told apart.
pub type Misuse = ticket_in_use

// A request that has had no reply yet, and the running job that it waits for. That job makes
// either the wanted picture or a source for it. A chained picture has no job of its own until its
// source has finished, so a job is needed exactly as long as it has a waiter.
type Waiter { wanted: Rendition, job: JobId }

pub type Sharer {
  next_id: JobId = 1,
  jobs: Map<JobId, Rendition> = Map(),
  job_making: Map<Rendition, JobId> = Map(),
  sources_by_photo: MultiMap<Photo, Job> = MultiMap.new(),
  waiters: Map<Ticket, Waiter> = Map(),
  tickets_by_job: MultiMap<JobId, Ticket> = MultiMap.new(),
  tickets_by_visitor: MultiMap<u64, Ticket> = MultiMap.new(),
}

export fn Sharer.new() -> Sharer { Sharer {} }

// Returns how many jobs have been started, and haven't yet finished or been canceled.
export fn Sharer.running_jobs(self) -> Int { @jobs.size }

// Returns how many requests are still owed a reply.
export fn Sharer.waiting_requests(self) -> Int { @waiters.size }

// Reports a request. One for a picture that can't exist gets its reply at once.
export fn Sharer.request(edit self, ticket: Ticket, wanted: Rendition) -> List<Instruction>
    fails Misuse {
  if @waiters.has(ticket) { fail :ticket_in_use }
  if wanted.flaw() is some(flaw) { return [:reply(Reply { ticket, answer: :refused(flaw) })] }

  if @job_serving(wanted) is some(job) {
    @wait(ticket, wanted, job)
    return []
  }

  job = @start(first_step(wanted))
  @wait(ticket, wanted, job.id)
  [:render(Render { job, source: :original })]
}

// Reports that a visitor has gone. Its requests get no replies, and its number can be used again.
export fn Sharer.disconnect(edit self, visitor: u64) -> List<Instruction> {
  var instructions = List<Instruction>()
  for ticket in @tickets_by_visitor.remove_key(visitor) {
    waiter = @waiters.swap_remove(ticket) else panic("a visitor's tickets are all waiting")
    @tickets_by_job.remove(waiter.job, ticket)
    if not @tickets_by_job.has_key(waiter.job) {
      @forget(waiter.job)
      instructions.push(:cancel(waiter.job))
    }
  }

  instructions
}

// Reports that a job has ended. A job that isn't running is ignored, so it's safe to report one
// that ended just as it was canceled. Only this call's instructions ever name the job's result.
export fn Sharer.finish(edit self, job: JobId, outcome: Outcome) -> List<Instruction> {
  ended = Job { id: job, rendition: @jobs.get(job) else return [] }
  @forget(job)

  answer: Answer = if outcome is :rendered { :picture(job) } else { :render_failed }
  var instructions = List<Instruction>()
  for ticket in @tickets_by_job.remove_key(job) {
    wanted = @waiters[ticket].wanted
    if wanted == ended.rendition {
      @waiters.swap_remove(ticket)
      @tickets_by_visitor.remove(ticket.visitor, ticket)
      instructions.push(:reply(Reply { ticket, answer }))
    } else if @job_making.get(wanted) is some(own_job) {
      @wait(ticket, wanted, own_job)
    } else {
      own_job = @start(wanted)
      @wait(ticket, wanted, own_job.id)
      instructions.push(:render(Render {
        job: own_job,
        source: source_after(ended, outcome, wanted),
      }))
    }
  }

  instructions
}

// Returns what to make from the original for `wanted`. Nothing can be chained onto a marked
// picture, so its unmarked twin is made first, and the marked one is chained onto that.
fn first_step(wanted: Rendition) -> Rendition {
  unmarked = Rendition { ..wanted, watermark: :unmarked }
  if unmarked.is_source() { unmarked } else { wanted }
}

// A picture whose source has failed goes back to the original. Chaining it again could keep it
// waiting behind one failure after another.
fn source_after(ended: Job, outcome: Outcome, wanted: Rendition) -> Source {
  match outcome {
    :rendered => :picture(Cutout { job: ended, region: ended.rendition.region_of(wanted.crop) })
    :failed => :original
  }
}

// Returns the running job that makes `wanted`, or else the oldest that it can be made from. The
// oldest is likely to finish first, and since later jobs never change that choice, identical
// requests always wait for the same job.
fn Sharer.job_serving(self, wanted: Rendition) -> JobId? {
  if @job_making.get(wanted) is some(job) { return job }

  var oldest: JobId? = none
  for source in try @sources_by_photo.get(wanted.photo) {
    if oldest is some(id) and id < source.id { continue }
    if source.rendition.can_make(wanted) { oldest = source.id }
  }

  oldest
}

fn Sharer.start(edit self, rendition: Rendition) -> Job {
  job = Job { id: @next_id, rendition }
  @next_id += 1
  @jobs[job.id] = rendition
  @job_making[rendition] = job.id
  if rendition.is_source() { @sources_by_photo.add(rendition.photo, job) }
  job
}

fn Sharer.forget(edit self, job: JobId) {
  rendition = @jobs.swap_remove(job) else panic("only a running job is forgotten")
  @job_making.swap_remove(rendition)
  @sources_by_photo.remove(rendition.photo, Job { id: job, rendition })
}

fn Sharer.wait(edit self, ticket: Ticket, wanted: Rendition, job: JobId) {
  @waiters[ticket] = Waiter { wanted, job }
  @tickets_by_job.add(job, ticket)
  @tickets_by_visitor.add(ticket.visitor, ticket)
}
