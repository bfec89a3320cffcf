// Merges overlapping requests for resized photographs into shared jobs. The server reports what
// happens, and carries out the instructions that each call returns, in order.

// A panic would take the whole C server down with it.
must only panic explicitly

import ./jobs { Job, JobId, Jobs, Work, feeds, out_of_ids }
import ./picture { Flaw, Region, Rendition, cover, is_empty, is_possible, locates, suits }
import ./waiters { Ticket, Waiter, Waiters, waits_for }

// The part of a finished job's picture that shows a crop.
pub data Cutout { job: Job, region: Region }

pub type Source =
  | original         // Decode the photo, and take the rendition's crop.
  | picture(Cutout)  // Take this part of the result of the job that has just finished.

// Scale the source to the rendition's size, and then draw its watermark, if it has one.
pub data Render { job: Job, source: Source }

pub type Answer =
  | picture(JobId)  // Send the result of this job, which has just finished.
  | render_failed
  | refused(Flaw)

pub data Reply { ticket: Ticket, answer: Answer }

pub type Instruction =
  | render(Render)  // Start this job, and call `finish` when it ends.
  | cancel(JobId)   // Stop this job, and throw away whatever it makes.
  | reply(Reply)    // Find its connection before the next call, since the ticket is now free.

pub type Outcome = failed | rendered

// The ticket belongs to a request that's still waiting, so their replies couldn't be told apart.
pub type Misuse = ticket_in_use

pub type Sharer {
  pub readonly limit: u32,  // The most decodes that may run at once, or 0 for any number.
  pub readonly jobs: Jobs = Jobs.new(),
  pub readonly waiters: Waiters = Waiters.new(),
}
  // **Rules 1 to 3, and 7.** Every waiting request has a running job that serves it.
  claim every _, waiter in @waiters.all { is_served(waiter, @jobs.running) }

  // **Rule 5.** Which job that is depends only on the picture that it wants.
  claim every _, waiter in @waiters.all { has_first_choice(waiter, @jobs.running) }

  // **Rule 6.** Every running job has a request that's waiting for it.
  claim every job, _ in @jobs.running { is_needed(job, @waiters.all) }

spec fn is_served(waiter: Waiter, running: Map<JobId, Work>) -> Bool {
  waiter.awaits is :job(job) and running.get(job) is some(work) and serves(work, waiter.wanted)
}

spec fn serves(work: Work, wanted: Rendition) -> Bool {
  opaque
  is_possible(wanted) and (work.rendition == wanted or feeds(work, wanted))
}

// A job for the very picture comes first, and then the oldest source.
spec fn has_first_choice(waiter: Waiter, running: Map<JobId, Work>) -> Bool {
  :job(job) = waiter.awaits else return false
  running.get(job)?.rendition == waiter.wanted or every id, work in running {
    work.rendition != waiter.wanted and if feeds(work, waiter.wanted) { job <= id }
  }
}

// **Rule 5.** Identical requests wait for the same job. If they were chained onto different
// sources, their picture could be made once for each.
pub proof fn identical_requests_share_a_job(sharer: Sharer) {
  claim shares_jobs(sharer.waiters.all)
}

spec fn shares_jobs(all: Map<Ticket, Waiter>) -> Bool {
  every _, a in all {
    every _, b in all {
      if a.wanted == b.wanted { a.awaits == b.awaits }
    }
  }
}

spec fn is_needed(job: JobId, all: Map<Ticket, Waiter>) -> Bool {
  any ticket: Ticket { waits_for(all, ticket, job) }
}

// Returns a sharer with no limit on decodes.
export fn Sharer.new() -> Sharer { Sharer.with_limit(0) }

// Returns a sharer that runs at most `limit` decodes at once, and queues the requests that would
// need more. A decode is a job that reads an original. With 0, there's no limit.
export fn Sharer.with_limit(limit: u32) -> Sharer { Sharer { limit } }

// Returns how many jobs have been started, and haven't yet finished or been canceled.
export fn Sharer.running_jobs(self) -> Int { @jobs.running.size }

// Returns how many requests are still owed a reply, including those that are queued.
export fn Sharer.waiting_requests(self) -> Int { @waiters.all.size }

// Returns how many requests are waiting for room to decode.
export fn Sharer.queued_requests(self) -> Int { @waiters.queue_size() }

fn Sharer.has_room(self) -> Bool { @limit == 0 or @jobs.decodes < @limit }

// Reports a request. One for a picture that can't exist gets its reply at once.
export fn Sharer.request(edit self, ticket: Ticket, wanted: Rendition) -> List<Instruction>
    fails Misuse {
  spec was_running = old @jobs.running

  claim never panics except [out_of_ids]
  claim terminates
  claim fails == (old @waiters.all).has(ticket)
  claim if fails or not is_possible(wanted) { identical(self, old self) }

  // **Rule 2.** The request is either answered or kept, and no other is touched.
  claim if succeeds and not is_possible(wanted) {
    result is [:reply(reply)]
      and reply.ticket == ticket
      and reply.answer == :refused(if is_empty(wanted) { :no_pixels } else { :crop_outside_photo })
  }

  claim if succeeds and is_possible(wanted) { @waiters.all.get(ticket)?.wanted == wanted }
  claim every other: Ticket {
    other == ticket or @waiters.all.get(other) == (old @waiters.all).get(other)
  }

  // **Rule 5.** The original is decoded only if no running job will do.
  claim if succeeds and is_possible(wanted) {
    if any _, work in was_running { serves(work, wanted) } {
      result.is_empty() and identical(@jobs, old @jobs)
    } else {
      result is [:render(render)]
        and render.source is :original
        and old @jobs.next_id <= render.job.id < @jobs.next_id
        and @jobs.running.get(render.job.id) == work_of(render)
        and every id: JobId {
          id == render.job.id or @jobs.running.get(id) == was_running.get(id)
        }
    }
  }

  // What's decoded is the unmarked twin, which others can share, unless that would be no source.
  spec twin = Rendition { ..wanted, watermark: :unmarked }
  claim if succeeds and result is [:render(render)] {
    render.job.rendition == if suits(twin, wanted) { twin } else { wanted }
  }

  if @waiters.all.has(ticket) { fail :ticket_in_use }
  if wanted.flaw() is some(flaw) { return [:reply(Reply { ticket, answer: :refused(flaw) })] }

  // A request for a queued retry's picture is a retry too, so that the two will share a job.
  if @waiters.need_own_decode(wanted) {
    @waiters.add(ticket, wanted, :own_decode)
    return []
  }

  if (@jobs.making(wanted) else @jobs.source_for(wanted)) is some(job) {
    @waiters.add(ticket, wanted, :job(job))
    return []
  }

  if not @has_room() {
    @waiters.add(ticket, wanted, if wanted.twin().is_source() { :any_decode } else { :own_decode })
    return []
  }

  // Whatever served the first step would have served this request, so nobody is waiting for it.
  prove every _, work in was_running { not serves(work, wanted) }
  prove every _, work in was_running { not serves(work, first_step(wanted)) }
  prove every _, waiter in @waiters.all { waiter.wanted != first_step(wanted) }

  job = @jobs.start(first_step(wanted), reads_original: true)
  @waiters.add(ticket, wanted, :job(job.id))
  [:render(Render { job, source: :original })]
}

spec fn work_of(render: Render) -> Work {
  Work { rendition: render.job.rendition, reads_original: render.source is :original }
}

// Reports that a visitor has gone. Its requests get no replies, and its number can be used again.
export fn Sharer.disconnect(edit self, visitor: u64) -> List<Instruction> {
  cancels = @drop_visitor(visitor)
  cancels + @give_turns()
}

fn Sharer.drop_visitor(edit self, visitor: u64) -> List<Instruction> {
  spec was_waiting = old @waiters.all
  spec was_running = old @jobs.running

  claim never panics
  claim terminates

  // **Rule 2.** Only this visitor's requests are dropped.
  claim every ticket: Ticket {
    @waiters.all.get(ticket)
      == if ticket.visitor == visitor { none } else { was_waiting.get(ticket) }
  }

  // **Rule 3.** No job that another visitor waits for is canceled.
  claim every ticket, waiter in was_waiting {
    if ticket.visitor != visitor and waiter.awaits is :job(job) { not result.has(:cancel(job)) }
  }

  // **Rule 6.** The server is told to cancel exactly the jobs that are dropped, each of them once.
  claim cancels_the_difference(result, was_running, @jobs.running)
  claim @jobs.next_id == old @jobs.next_id

  var instructions = List<Instruction>()
  tickets = @waiters.of_visitor(visitor)
  for at, ticket in tickets {
    invariant @jobs.next_id == old @jobs.next_id
    invariant cancels_the_difference(instructions, was_running, @jobs.running)
    invariant every i in 0..at { not @waiters.all.has(tickets[i]) }
    invariant every other: Ticket {
      if other.visitor != visitor or @waiters.all.has(other) {
        @waiters.all.get(other) == was_waiting.get(other)
      }
    }

    invariant every i in at..tickets.size { @waiters.all.has(tickets[i]) }
    invariant every _, waiter in @waiters.all { is_served(waiter, @jobs.running) }
    invariant every _, waiter in @waiters.all { has_first_choice(waiter, @jobs.running) }
    invariant every id, _ in @jobs.running { is_needed(id, @waiters.all) }

    if @waiters.remove(ticket).awaits is :job(job) and not @waiters.need(job) {
      @jobs.remove(job)
      instructions.push(:cancel(job))
    }
  }

  instructions
}

spec fn cancels_the_difference(
  instructions: [Instruction],
  before: Map<JobId, Work>,
  after: Map<JobId, Work>,
) -> Bool {
  every instruction in instructions { instruction is :cancel(id) and before.has(id) }
    and every i in 0..instructions.size, j in 0..i { instructions[i] != instructions[j] }
    and every id: JobId {
      after.get(id) == if instructions.has(:cancel(id)) { none } else { before.get(id) }
    }
}

// Reports that a job has ended. A job that isn't running is ignored, so it's safe to report one
// that ended just as it was canceled. Only this call's instructions ever name the job's result.
export fn Sharer.finish(edit self, job: JobId, outcome: Outcome) -> List<Instruction> {
  instructions = @end_job(job, outcome)
  instructions + @give_turns()
}

fn Sharer.end_job(edit self, job: JobId, outcome: Outcome) -> List<Instruction> {
  spec was_waiting = old @waiters.all
  spec was_running = old @jobs.running

  claim never panics except [out_of_ids]
  claim terminates
  claim if not was_running.has(job) { result.is_empty() and identical(self, old self) }

  // **Rules 2 and 4.** Each request for this job's very picture gets one reply, and no other does.
  claim every ticket: Ticket {
    replies_to(ticket, result) == if is_due(ticket, job, old self) { 1 } else { 0 }
  }

  // **Rule 2.** Those requests are over, and the chained ones now wait for jobs of their own.
  claim every ticket: Ticket {
    if is_due(ticket, job, old self) {
      not @waiters.all.has(ticket)
    } else if waits_for(was_waiting, ticket, job) {
      has_own_job(ticket, was_waiting[ticket].wanted, @waiters.all, @jobs.running)
    } else {
      @waiters.all.get(ticket) == was_waiting.get(ticket)
    }
  }

  // **Rules 1, 4 and 7.** A picture is only sent or derived from if this job has made it, and a
  // derived one is taken from the part that shows its crop.
  claim every instruction in result { follows_from(instruction, job, was_running[job], outcome) }

  // The server is told to start exactly the jobs that are added, and they have new ids.
  claim not @jobs.running.has(job) and @jobs.next_id >= old @jobs.next_id
  claim every id, work in was_running { id == job or @jobs.running.get(id) == work }
  claim renders_the_new_jobs(result, old @jobs.next_id, @jobs.running)
  claim every id, _ in @jobs.running { was_running.has(id) or id >= old @jobs.next_id }

  proof identical_requests_share_a_job(self)
  ended = Job { id: job, rendition: @jobs.running.get(job)?.rendition else return [] }
  @jobs.remove(job)

  answer: Answer = if outcome is :rendered { :picture(job) } else { :render_failed }
  var instructions = List<Instruction>()
  tickets = @waiters.of_job(job)
  for at, ticket in tickets {
    invariant job < old @jobs.next_id <= @jobs.next_id and not @jobs.running.has(job)
    invariant every id, work in was_running { id == job or @jobs.running.get(id) == work }
    invariant every id, _ in @jobs.running { was_running.has(id) or id >= old @jobs.next_id }
    invariant renders_the_new_jobs(instructions, old @jobs.next_id, @jobs.running)
    invariant every instruction in instructions {
      follows_from(instruction, job, was_running[job], outcome)
    }

    invariant every other: Ticket {
      replies_to(other, instructions)
        == if is_due(other, job, old self) and not @waiters.all.has(other) { 1 } else { 0 }
    }

    invariant every other: Ticket {
      if waits_for(was_waiting, other, job) and not waits_for(@waiters.all, other, job) {
        if is_due(other, job, old self) {
          not @waiters.all.has(other)
        } else {
          has_own_job(other, was_waiting[other].wanted, @waiters.all, @jobs.running)
        }
      } else {
        @waiters.all.get(other) == was_waiting.get(other)
      }
    }

    invariant every i in at..tickets.size { waits_for(@waiters.all, tickets[i], job) }
    invariant every other, waiter in @waiters.all {
      if waiter.awaits == :job(job) {
        any i in at..tickets.size { tickets[i] == other }
      }
    }

    invariant every _, waiter in @waiters.all {
      if waiter.awaits == :job(job) {
        serves(was_running[job], waiter.wanted)
      } else {
        is_served(waiter, @jobs.running)
      }
    }

    invariant every id, _ in @jobs.running { is_needed(id, @waiters.all) }

    spec before = @jobs.running
    wanted = @waiters.all[ticket].wanted
    prove serves(was_running[job], wanted)
    prove every id, _ in @jobs.running { is_needed(id, @waiters.all) }
    if wanted == ended.rendition {
      _ = @waiters.remove(ticket)
      instructions.push(:reply(Reply { ticket, answer }))
      continue
    }

    // With no limit there's no queue, and a retry starts at once, among the replies.
    if outcome is :failed and @limit > 0 {
      @waiters.move(ticket, :own_decode)
      continue
    }

    next = @jobs.making(wanted) else {
      source = source_after(ended, outcome, wanted)
      started = @jobs.start(wanted, reads_original: source is :original)
      instructions.push(:render(Render { job: started, source }))
      started.id
    }

    prove @jobs.running.get(next)?.rendition == wanted
    prove every id, work in before { @jobs.running.get(id) == work }
    prove every id, _ in @jobs.running { id == next or is_needed(id, @waiters.all) }
    prove every _, waiter in @waiters.all {
      waiter.awaits == :job(job) or is_served(waiter, @jobs.running)
    }

    prove serves(@jobs.running[next], wanted)
    spec rest = @waiters.all
    @waiters.move(ticket, :job(next))
    prove waits_for(@waiters.all, ticket, next)
    prove every other, waiter in rest { other == ticket or @waiters.all.get(other) == waiter }
  }

  // A new job makes a picture that was chained onto this one, so no other request prefers it.
  prove every id, work in @jobs.running {
    was_running.get(id) == work or any other: Ticket {
      waits_for(was_waiting, other, job) and was_waiting[other].wanted == work.rendition
    }
  }

  prove every _, waiter in was_waiting {
    if waiter.awaits != :job(job) { has_first_choice(waiter, @jobs.running) }
  }

  instructions
}

spec fn is_due(ticket: Ticket, job: JobId, sharer: Sharer) -> Bool {
  sharer.waiters.all.get(ticket) is some(waiter)
    and waiter.awaits == :job(job)
    and sharer.jobs.running.get(job)?.rendition == waiter.wanted
}

pub spec fn replies_to(ticket: Ticket, instructions: [Instruction]) -> Int {
  instructions.count(it => it is :reply(reply) and reply.ticket == ticket)
}

spec fn has_own_job(
  ticket: Ticket,
  wanted: Rendition,
  all: Map<Ticket, Waiter>,
  running: Map<JobId, Work>,
) -> Bool {
  all.get(ticket) is some(waiter)
    and waiter.wanted == wanted
    and waiter.awaits is :job(job)
    and running.get(job)?.rendition == wanted
}

spec fn follows_from(instruction: Instruction, id: JobId, work: Work, outcome: Outcome) -> Bool {
  match instruction {
    :reply(reply) => if outcome is :rendered {
      reply.answer == :picture(id)
    } else {
      reply.answer is :render_failed
    }
    :render(render) => match render.source {
      :picture(cutout) => outcome is :rendered
        and cutout.job == Job { id, rendition: work.rendition }
        and feeds(work, render.job.rendition)
        and locates(cutout.region, work.rendition, render.job.rendition.crop)
      :original => outcome is :failed
    }
    :cancel(_) => false
  }
}

spec fn renders_the_new_jobs(
  instructions: [Instruction],
  first_id: JobId,
  running: Map<JobId, Work>,
) -> Bool {
  every instruction in instructions {
    if instruction is :render(render) {
      render.job.id >= first_id and running.get(render.job.id) == work_of(render)
    }
  }
    and every id: JobId {
      instructions.count(it => it is :render(render) and render.job.id == id)
        == if id >= first_id and running.has(id) { 1 } else { 0 }
    }
}

// Starts decodes for the queued requests that arrived first, while there's room.
fn Sharer.give_turns(edit self) -> List<Instruction> {
  var instructions = List<Instruction>()
  while @has_room() and @waiters.first_in_queue() is some(first) {
    job = @jobs.start(@decode_for(@waiters.all[first]), reads_original: true)
    for ticket in @waiters.queued_for(job.rendition) { @waiters.move(ticket, :job(job.id)) }
    instructions.push(:render(Render { job, source: :original }))
  }

  instructions
}

// Returns what to make from the original when a queued request gets its turn.
fn Sharer.decode_for(self, waiter: Waiter) -> Rendition {
  if waiter.awaits is :own_decode { return waiter.wanted }

  // Only a derived job could be making the cover, since a decode of it would serve this request.
  shared = cover(@waiters.pictures_to_cover(waiter.wanted.photo))
  if @jobs.making(shared) is none { shared } else { waiter.wanted.twin() }
}

// Returns what to make from the original for `wanted`. Nothing can be chained onto a marked
// picture, so its unmarked twin is made first, and the marked one is chained onto that.
fn first_step(wanted: Rendition) -> Rendition {
  twin = wanted.twin()
  if twin.is_source() { twin } else { wanted }
}

// A picture whose source has failed goes back to the original. Chaining it again could keep it
// waiting behind one failure after another.
fn source_after(ended: Job, outcome: Outcome, wanted: Rendition) -> Source {
  proved require is_possible(wanted), suits(ended.rendition, wanted)

  match outcome {
    :rendered => :picture(Cutout { job: ended, region: ended.rendition.region_of(wanted.crop) })
    :failed => :original
  }
}
