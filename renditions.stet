// Merges overlapping requests for resized photographs into shared jobs. The server reports what
// happens, and carries out the instructions that each call returns, in order.
//
// This file has the calls that C can make, and what each guarantees. The steps that they take are
// in sharer/, along with the terms that their claims use.

// A panic would take the whole C server down with it.
must only panic explicitly

part sharer/arrivals, sharer/departures, sharer/endings, sharer/turns, sharer/terms
part proofs/arrivals, proofs/endings, proofs/turns

import sorted
import ./jobs { Job, JobId, Jobs, Work, feeds, out_of_ids }
import ./picture {
  Flaw, Region, Rendition, cover, is_empty, is_enlargement, is_possible, locates, suits,
  suits_is_transitive,
}
import ./ticket { Ticket }
import ./waiters { Wait, Waiter, Waiters, is_queued, is_queued_for, waits_for, wants }

// The part of a finished job's picture that shows a crop.
pub data Cutout { job: Job, region: Region }

pub type Source =
  | original         // Decode the photo, and take the rendition's crop.
  | picture(Cutout)  // Take this part of the result of the job that has just finished.

// Scale the source to the rendition's size, and then draw its watermark, if it has one.
pub data Render { job: Job, source: Source }

pub type Answer =
  | picture(JobId)  // Send the result of this job, which has just finished.
  | render_failed
  | refused(Flaw)
  | withdrawn  // The server has withdrawn this request.

pub data Reply { ticket: Ticket, answer: Answer }

pub type Instruction =
  | render(Render)  // Start this job, and call `finish` when it ends.
  | cancel(JobId)   // Stop this job, and throw away whatever it makes.
  | reply(Reply)    // Find its connection before the next call, since the ticket is now free.

pub type Outcome = failed | rendered

// The ticket belongs to a request that's still waiting, so their replies couldn't be told apart.
pub type Misuse = ticket_in_use

pub type Sharer {
  pub readonly limit: u32,  // The most decodes that may run at once, or 0 for any number.
  pub readonly jobs: Jobs = Jobs.new(),
  pub readonly waiters: Waiters = Waiters.new(),
}
  // **Rules 1 to 3, and 6.** Every request that isn't queued has a running job that serves it.
  claim every _, waiter in @waiters.all { is_served(waiter, @jobs.running) }

  // **Rule 5.** Which job that is depends only on the picture that it wants.
  claim every _, waiter in @waiters.all { has_first_choice(waiter, @jobs.running) }

  // **Rule 5.** No running job could serve a queued request, and identical ones are queued alike.
  claim every _, waiter in @waiters.all { is_rightly_queued(waiter, @jobs.running) }
  claim retries_are_alike(@waiters.all)

  // **Rule 3.** Every running job has a request that's waiting for it.
  claim every job, _ in @jobs.running { is_needed(job, @waiters.all) }

  // **Rule 7.** No more decodes run than the limit, and between calls nobody is queued while
  // there's room.
  claim if @limit == 0 { nobody_is_queued(@waiters.all) } else { @jobs.decodes <= @limit }
  claim every pub method {
    @limit == old @limit and if wastes_no_room(old self) { wastes_no_room(self) }
  }

// **Rule 5.** Identical requests wait for the same job. If they were chained onto different
// sources, their picture could be made once for each.
pub proof fn identical_requests_share_a_job(sharer: Sharer) {
  claim shares_jobs(sharer.waiters.all)
}

// Returns a sharer with no limit on decodes.
export fn Sharer.new() -> Sharer { Sharer.with_limit(0) }

// Returns a sharer that runs at most `limit` decodes at once, and queues the requests that would
// need more. A decode is a job that reads an original. With 0, there's no limit.
export fn Sharer.with_limit(limit: u32) -> Sharer { Sharer { limit } }

// Returns how many jobs have been started, and haven't yet finished or been canceled.
export fn Sharer.running_jobs(self) -> Int { @jobs.running.size }

// Returns how many requests are still owed a reply, including those that are queued.
export fn Sharer.waiting_requests(self) -> Int { @waiters.all.size }

// Returns how many requests are waiting for room to decode.
export fn Sharer.queued_requests(self) -> Int { @waiters.queue_size() }

// Reports a request. One for a picture that can't exist gets its reply at once.
export fn Sharer.request(edit self, ticket: Ticket, wanted: Rendition) -> List<Instruction>
    fails Misuse {
  spec was_running = old @jobs.running
  spec has_a_job = any _, work in was_running { serves(work, wanted) }
  spec follows = any other: Ticket { wants(old @waiters.all, other, wanted, :own_decode) }
  spec is_busy = is_full(old self) or not nobody_is_queued(old @waiters.all)
  spec twin = Rendition { ..wanted, watermark: :unmarked }

  claim never panics except [out_of_ids, sorted.SortedMap.count_one_more]
  claim terminates
  claim fails == (old @waiters.all).has(ticket)
  claim if fails or not is_possible(wanted) { identical(self, old self) }

  // **Rule 2.** The request is either answered or kept, and no other is touched.
  claim if succeeds and not is_possible(wanted) {
    result is [:reply(reply)]
      and reply.ticket == ticket
      and reply.answer == :refused(if is_empty(wanted) { :no_pixels } else { :crop_outside_photo })
  }

  claim if succeeds and is_possible(wanted) {
    @waiters.all.get(ticket) is some(waiter)
      and waiter.wanted == wanted
      and waiter.arrival == old @waiters.next_arrival
  }

  claim every other: Ticket {
    other == ticket or @waiters.all.get(other) == (old @waiters.all).get(other)
  }

  // **Rules 7 and 8.** It's queued if it follows a retry, or needs a decode and can't have one yet.
  claim if succeeds and is_possible(wanted) {
    match @waiters.all[ticket].awaits {
      :job(_) => not follows and (has_a_job or not is_busy)
      :any_decode => not follows and is_busy
      :own_decode => follows or (is_busy and is_enlargement(wanted))
    }
  }

  claim decodes_in_turn(old @jobs.next_id, self)

  // **Rule 5.** The original is decoded only if no running job will do.
  claim if succeeds and is_possible(wanted) {
    if has_a_job or is_busy {
      result.is_empty() and identical(@jobs, old @jobs)
    } else {
      result is [:render(render)]
        and render.source is :original
        and old @jobs.next_id <= render.job.id < @jobs.next_id
        and @jobs.running.get(render.job.id) == work_of(render)
        and every id: JobId {
          id == render.job.id or @jobs.running.get(id) == was_running.get(id)
        }
    }
  }

  // What's decoded is the unmarked twin, which others can share, unless that would be no source.
  claim if succeeds and result is [:render(render)] {
    render.job.rendition == if is_enlargement(wanted) { wanted } else { twin }
  }

  if @waiters.all.has(ticket) { fail :ticket_in_use }
  if wanted.flaw() is some(flaw) { return [:reply(Reply { ticket, answer: :refused(flaw) })] }

  if @choose_wait(wanted) is some(awaits) {
    @waiters.add(ticket, wanted, awaits)
    return []
  }

  proof first_step_is_new(self, wanted)
  job = @jobs.start(first_step(wanted), reads_original: true)
  @waiters.add(ticket, wanted, :job(job.id))
  proof a_first_step_keeps_the_rules(old self, ticket, job, @jobs.running, @waiters.all)
  [:render(Render { job, source: :original })]
}

// Reports that a visitor has gone. Its requests get no replies, and its number can be used again.
export fn Sharer.disconnect(edit self, visitor: u64) -> List<Instruction> {
  spec was_waiting = old @waiters.all
  spec was_running = old @jobs.running

  claim never panics except [out_of_ids, sorted.SortedMap.count_one_more]
  claim terminates

  // **Rule 2.** Only this visitor's requests are dropped.
  claim every ticket: Ticket {
    if ticket.visitor != visitor and was_waiting.get(ticket) is some(waiter) {
      goes_on(ticket, waiter, self)
    } else {
      not @waiters.all.has(ticket)
    }
  }

  // **Rule 3.** No job that another visitor waits for is canceled.
  claim every ticket, waiter in was_waiting {
    if ticket.visitor != visitor and waiter.awaits is :job(id) { not result.has(:cancel(id)) }
  }

  // **Rule 3.** The server is told to cancel exactly the jobs that are dropped, each of them once.
  claim every id: JobId {
    id >= old @jobs.next_id
      or @jobs.running.get(id) == if result.has(:cancel(id)) { none } else { was_running.get(id) }
  }

  claim every i in 0..result.size, j in 0..i {
    if result[i] is :cancel(_) { result[i] != result[j] }
  }

  // **Rule 8.** Its only other instructions start decodes for the queue, in turn.
  claim every instruction in result {
    (instruction is :cancel(id) and was_running.has(id)) or (@limit > 0 and is_decode(instruction))
  }

  claim renders_the_new_jobs(result, old @jobs.next_id, @jobs.running)
  claim decodes_in_turn(old @jobs.next_id, self) and @jobs.next_id >= old @jobs.next_id

  cancels = @drop_visitor(visitor)
  decodes = @give_turns()
  cancels + decodes
}

// Withdraws one request, and leaves its visitor connected. Its job is canceled unless another
// request waits for that. A withdrawal can cross with a reply, so a free ticket is ignored.
export fn Sharer.withdraw(edit self, ticket: Ticket) -> List<Instruction> {
  spec was_waiting = old @waiters.all
  spec was_running = old @jobs.running

  claim never panics except [out_of_ids, sorted.SortedMap.count_one_more]
  claim terminates

  // **Rule 9.** A ticket that isn't waiting changes nothing.
  claim if not was_waiting.has(ticket) { result.is_empty() and identical(self, old self) }

  // **Rules 2 and 9.** This request is answered and over, and every other goes on.
  claim if was_waiting.has(ticket) { is_withdrawal(result, ticket) }
  claim every other: Ticket {
    replies_to(other, result) == if other == ticket and was_waiting.has(ticket) { 1 } else { 0 }
  }

  claim every other: Ticket {
    if other != ticket and was_waiting.get(other) is some(waiter) {
      goes_on(other, waiter, self)
    } else {
      not @waiters.all.has(other)
    }
  }

  // **Rule 3.** Its job is canceled just when no other request waits for it.
  claim every id: JobId {
    result.has(:cancel(id)) == waits_alone(ticket, id, was_waiting)
  }

  claim every id: JobId {
    id >= old @jobs.next_id
      or @jobs.running.get(id) == if result.has(:cancel(id)) { none } else { was_running.get(id) }
  }

  // **Rule 8.** Decodes start only for the queue, in turn.
  claim if @limit == 0 {
    every instruction in result { instruction is not :render(_) }
  }

  claim renders_the_new_jobs(result, old @jobs.next_id, @jobs.running)
  claim decodes_in_turn(old @jobs.next_id, self) and @jobs.next_id >= old @jobs.next_id

  if not @waiters.all.has(ticket) { return [] }

  var instructions: List<Instruction> = [:reply(Reply { ticket, answer: :withdrawn })]
  if @drop_request(ticket) is some(job) { instructions.push(:cancel(job)) }
  instructions + @give_turns()
}

// Reports that a job has ended. A job that isn't running is ignored, so it's safe to report one
// that ended just as it was canceled. Only this call's instructions ever name the job's result.
export fn Sharer.finish(edit self, job: JobId, outcome: Outcome) -> List<Instruction> {
  spec was_waiting = old @waiters.all
  spec was_running = old @jobs.running

  claim never panics except [out_of_ids, sorted.SortedMap.count_one_more]
  claim terminates
  claim if not was_running.has(job) and wastes_no_room(old self) {
    result.is_empty() and identical(self, old self)
  }

  // **Rules 2 and 4.** Each request for this job's very picture gets one reply, and no other does.
  claim every ticket: Ticket {
    replies_to(ticket, result) == if is_due(ticket, job, old self) { 1 } else { 0 }
  }

  // **Rule 2.** Those requests are over, and the chained ones wait or queue for jobs of their own.
  claim every ticket: Ticket {
    if is_due(ticket, job, old self) {
      not @waiters.all.has(ticket)
    } else if waits_for(was_waiting, ticket, job) {
      has_moved_on(ticket, was_waiting[ticket], outcome, @waiters.all, @jobs.running)
    } else if was_waiting.get(ticket) is some(waiter) {
      goes_on(ticket, waiter, self)
    } else {
      not @waiters.all.has(ticket)
    }
  }

  // **Rules 1, 4 and 6.** A picture is only sent or derived from if this job has made it, and a
  // derived one is taken from the part that shows its crop.
  claim every instruction in result {
    (@limit > 0 and is_decode(instruction))
      or follows_from(instruction, job, was_running[job], outcome)
  }

  // **Rule 8.** With a limit, decodes start in turn.
  claim if @limit > 0 { decodes_in_turn(old @jobs.next_id, self) }

  // The server is told to start exactly the jobs that are added, and they have new ids.
  claim if was_running.has(job) { not @jobs.running.has(job) }
  claim @jobs.next_id >= old @jobs.next_id
  claim every id, work in was_running { id == job or @jobs.running.get(id) == work }
  claim renders_the_new_jobs(result, old @jobs.next_id, @jobs.running)
  claim every id, _ in @jobs.running { was_running.has(id) or id >= old @jobs.next_id }

  instructions = @end_job(job, outcome)
  decodes = @give_turns()
  instructions + decodes
}
