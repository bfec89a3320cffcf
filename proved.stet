// Proves the rules for any order of calls. Nothing here is built into the library.
//
// The rules are stated as the server sees them: in terms of the calls that it made and the
// instructions that it got back, and never of what's inside a Sharer.

part proofs/runs, proofs/steps

import ./jobs { Job, JobId, Work, feeds }
import ./picture {
  Rendition, enlargements_have_no_source, is_enlargement, is_possible, lacks_only_the_mark, locates,
  suits,
}
import ./renditions {
  Cutout, Instruction, Outcome, Render, Reply, Sharer, decodes_in_turn, goes_on, has_moved_on,
  is_withdrawal, renders_the_new_jobs, had_its_turn, replies_to, wastes_no_room,
}
import ./ticket { Ticket }
import ./waiters { Waiter, waits_for }

pub type Call =
  | request(Ticket, Rendition)
  | disconnect(u64)
  | withdraw(Ticket)
  | finish(JobId, Outcome)

pub data Step { call: Call, instructions: List<Instruction> }

// Makes the calls on a new Sharer. In each claim, `result[..n]` is all that came before `step`.
pub fn run(limit: u32, calls: [Call]) -> List<Step> {
  claim result.size == calls.size and every n, step in result { step.call == calls[n] }

  // **Rules 2, 4 and 9.** A request gets at most one reply, none once its visitor has left, and no
  // picture but its own. It's told that it's withdrawn only if it was.
  claim every n, step in result { replies_rightly(result[..n], step) }

  // **Rule 9.** A withdrawal is answered at once, or does nothing if no reply is owed.
  claim every n, step in result { withdraws_rightly(result[..n], step) }

  // **Rules 2 and 3.** Until its reply, a request waits for a running job or is queued, and it
  // outlasts at most one job. So the end of its second brings the reply, whoever comes and goes.
  claim every n in 0..=result.size { nobody_is_stranded(result[..n], limit) }

  // **Rules 1, 3 and 6.** A source is a suitable job that has just rendered, from the original
  // unless only a mark is added. A job is canceled only when all who waited for it have left or
  // withdrawn.
  claim every n, step in result { directs_rightly(result[..n], step) }

  // **Rules 3 and 5.** Each running job has a request waiting for it, and no two make one picture.
  claim every n in 0..=result.size { nothing_is_wasted(result[..n]) }

  // **Rule 6.** No picture is scaled more than twice on its way from the original.
  claim every n, step in result { sends_sharp_pictures(result[..n], step) }

  // **Rule 7.** No more decodes run than the limit, and nobody is queued while there's room.
  claim every n in 0..=result.size { keeps_the_limit(result[..n], limit) }

  // **Rule 8.** Nobody jumps the queue.
  claim every n, step in result { limit == 0 or keeps_the_order(result[..n], step) }

  // A job's id is never used again, so a job that ends late can't be taken for another.
  claim every id: JobId { times_started(result, id) <= 1 }

  var sharer = Sharer.with_limit(limit), log = List<Step>()
  for call in calls {
    // This is what joins the claims about single calls into claims about a whole run.
    invariant agrees(sharer, log) and second_jobs_are_last(sharer, log)

    // The log also says which queued requests are retries, and which arrived first.
    invariant knows_the_retries(sharer, log) and knows_the_order(sharer, log)

    // The limit on scaling follows from the rules above, with no need to look inside the Sharer.
    invariant jobs_are_sharp(log)

    spec before = sharer
    step = dispatch(edit sharer, call, proof_only(log))
    proof a_call_keeps_the_rules(before, log, step, sharer)
    proof jobs_stay_sharp(log, step)
    log.push(step)
  }

  log
}

// Makes one call. Its claims are only for the proof of those above.
fn dispatch(edit sharer: Sharer, call: Call, past: ProofOnly<List<Step>>) -> Step {
  proved require agrees(sharer, past), knows_the_retries(sharer, past), wastes_no_room(sharer)
  claim result.call == call and sharer.limit == old sharer.limit and wastes_no_room(sharer)
  claim changes_the_requests(old sharer, result, sharer)
  claim changes_the_jobs(old sharer, result, sharer)
  claim changes_the_waits(old sharer, call, sharer)
  claim sharer.limit == 0 or decodes_in_turn(old sharer.jobs.next_id, sharer)
  claim replies_rightly(past, result)
  claim withdraws_rightly(past, result)
  claim directs_rightly(past, result)

  proof is_ready_for_a_call(sharer, past)
  instructions = match call {
    :request(ticket, wanted) => sharer.request(ticket, wanted) catch :ticket_in_use { [] }
    :disconnect(visitor) => sharer.disconnect(visitor)
    :withdraw(ticket) => sharer.withdraw(ticket)
    :finish(job, outcome) => sharer.finish(job, outcome)
  }

  Step { call, instructions }
}

// The rest defines the terms that `run` claims.

// Returns the picture that the ticket is still waiting for, if it is.
spec fn owed(log: [Step], ticket: Ticket) -> Rendition? {
  step = log.last() else return none
  if replies_to(ticket, step.instructions) > 0 { return none }
  owed_on(step.call, ticket, owed(log[..log.size - 1], ticket))
}

// The same, when a call has been made but its instructions haven't been carried out.
spec fn owed_on(call: Call, ticket: Ticket, before: Rendition?) -> Rendition? {
  match call {
    :request(asker, wanted) if asker == ticket and before is none => wanted
    :disconnect(visitor) if visitor == ticket.visitor => none
    else => before
  }
}

// The server was told to render this job, and it has neither finished nor been canceled.
spec fn is_running(log: [Step], job: Job) -> Bool {
  step = log.last() else return false
  starts(step, job) or (is_running(log[..log.size - 1], job) and not ends(step, job.id))
}

// The same, of a job that was told to read the original.
spec fn is_decoding(log: [Step], job: Job) -> Bool {
  step = log.last() else return false
  step.instructions.has(:render(Render { job, source: :original }))
    or (is_decoding(log[..log.size - 1], job) and not ends(step, job.id))
}

spec fn is_source_of(log: [Step], job: Job, wanted: Rendition) -> Bool {
  suits(job.rendition, wanted)
    and (is_decoding(log, job) or lacks_only_the_mark(job.rendition, wanted))
}

spec fn starts(step: Step, job: Job) -> Bool {
  any instruction in step.instructions { instruction is :render(render) and render.job == job }
}

spec fn ends(step: Step, id: JobId) -> Bool {
  (step.call is :finish(finished, _) and finished == id) or step.instructions.has(:cancel(id))
}

spec fn times_started(log: [Step], id: JobId) -> Int {
  log.sum(step => step.instructions.count(it => it is :render(render) and render.job.id == id))
}

spec fn replies_rightly(past: [Step], step: Step) -> Bool {
  every ticket: Ticket { replies_to(ticket, step.instructions) <= 1 }
    and every instruction in step.instructions {
      if instruction is :reply(reply) {
        owed_on(step.call, reply.ticket, owed(past, reply.ticket)) is some(wanted)
          and is_right_answer(reply, wanted, past, step.call)
      }
    }
}

// Unless it's a refusal or a withdrawal, an answer says how a job for exactly that picture has just
// ended.
spec fn is_right_answer(reply: Reply, wanted: Rendition, past: [Step], call: Call) -> Bool {
  answer = reply.answer
  if call == :withdraw(reply.ticket) { return answer is :withdrawn }
  if not is_possible(wanted) { return answer is :refused(_) }

  :finish(id, outcome) = call else return false
  is_running(past, Job { id, rendition: wanted })
    and answer == if outcome is :rendered { :picture(id) } else { :render_failed }
}

spec fn withdraws_rightly(past: [Step], step: Step) -> Bool {
  :withdraw(ticket) = step.call else return true
  if owed(past, ticket) is none { return step.instructions.is_empty() }
  is_withdrawal(step.instructions, ticket)
}

spec fn nobody_is_stranded(log: [Step], limit: u32) -> Bool {
  every ticket: Ticket {
    if owed(log, ticket) is not none {
      (limit > 0 or not is_queued(log, ticket)) and jobs_outlasted(log, ticket) <= 1
    }
  }
}

spec fn is_queued(log: [Step], ticket: Ticket) -> Bool {
  owed(log, ticket) is not none and not any job: Job { awaits(log, ticket, job) }
}

spec fn awaits(log: [Step], ticket: Ticket, job: Job) -> Bool {
  wanted = owed(log, ticket) else return false
  is_first_choice(log, wanted, job) and not is_queued_retry(log, wanted)
}

// A request waits for the job that makes its very picture, or else for the oldest source of it.
spec fn is_first_choice(log: [Step], wanted: Rendition, job: Job) -> Bool {
  if not is_running(log, job) { return false }
  if job.rendition == wanted { return true }

  is_source_of(log, job, wanted) and every other: Job {
    if is_running(log, other) {
      other.rendition != wanted and if is_source_of(log, other, wanted) { job.id <= other.id }
    }
  }
}

// The picture's source failed, and ever since then it has been wanted and has had no job.
spec fn is_queued_retry(log: [Step], picture: Rendition) -> Bool {
  step = log.last() else return false
  past = log[..log.size - 1]
  (is_queued_retry(past, picture) or loses_its_source(picture, past, step.call))
    and any ticket: Ticket { owed(log, ticket) == picture }
    and every job: Job {
      if is_running(log, job) { job.rendition != picture }
    }
}

spec fn loses_its_source(picture: Rendition, past: [Step], call: Call) -> Bool {
  any job: Job {
    call == :finish(job.id, :failed) and is_first_choice(past, picture, job)
  }
}

// Counts the times that the ticket's present request has had to go on to another job.
spec fn jobs_outlasted(log: [Step], ticket: Ticket) -> Int {
  if log.is_empty() or owed(log, ticket) is none { return 0 }

  past = log[..log.size - 1]
  has_moved = any job: Job { awaits(past, ticket, job) and not awaits(log, ticket, job) }
  jobs_outlasted(past, ticket) + if has_moved { 1 } else { 0 }
}

spec fn directs_rightly(past: [Step], step: Step) -> Bool {
  every instruction in step.instructions {
    match instruction {
      :render(render) => has_right_source(render, past, step.call)
      :cancel(id) => is_abandoned(id, past, step.call)
      :reply(_) => true
    }
  }
}

spec fn has_right_source(render: Render, past: [Step], call: Call) -> Bool {
  :picture(cutout) = render.source else return true
  call == :finish(cutout.job.id, :rendered)
    and is_running(past, cutout.job)
    and is_source_of(past, cutout.job, render.job.rendition)
    and locates(cutout.region, cutout.job.rendition, render.job.rendition.crop)
}

spec fn is_abandoned(id: JobId, past: [Step], call: Call) -> Bool {
  call is :disconnect(_) | :withdraw(_)
    and any rendition: Rendition { is_running(past, Job { id, rendition }) }
    and every ticket: Ticket, job: Job {
      if job.id == id and awaits(past, ticket, job) {
        call == :disconnect(ticket.visitor) or call == :withdraw(ticket)
      }
    }
}

spec fn nothing_is_wasted(log: [Step]) -> Bool {
  every job: Job {
    if is_running(log, job) {
      any ticket: Ticket { awaits(log, ticket, job) } and every id: JobId {
        if is_running(log, Job { ..job, id }) { id == job.id }
      }
    }
  }
}

spec fn sends_sharp_pictures(past: [Step], step: Step) -> Bool {
  every instruction in step.instructions {
    if instruction is :reply(reply) and reply.answer is :picture(id) {
      is_scaled_at_most(past, id, 2)
    }
  }
}

// Follows a job's picture back to the original, through the instructions that made it.
spec fn is_scaled_at_most(log: [Step], id: JobId, times: Int) -> Bool {
  step = log.last() else return false
  past = log[..log.size - 1]
  is_scaled_at_most(past, id, times) or any instruction in step.instructions {
    instruction is :render(render) and render.job.id == id and match render.source {
      :original => times >= 1
      :picture(cutout) => is_scaled_at_most(past, cutout.job.id, times - 1)
        or (is_copy(cutout, render.job.rendition) and is_scaled_at_most(past, cutout.job.id, times))
    }
  }
}

// A render counts as scaling unless it takes all of its source, pixel for pixel.
spec fn is_copy(cutout: Cutout, made: Rendition) -> Bool {
  (source, region) = (cutout.job.rendition, cutout.region)
  made.width == source.width
    and made.height == source.height
    and region.left == 0.0
    and region.top == 0.0
    and region.right == F64(source.width)
    and region.bottom == F64(source.height)
}

spec fn keeps_the_limit(log: [Step], limit: u32) -> Bool {
  any decodes: List<Job> {
    are_the_decodes(decodes, log) and is_right_number(decodes.size, log, limit)
  }
}

spec fn are_the_decodes(jobs: [Job], log: [Step]) -> Bool {
  jobs.all_distinct(job => job.id) and every job: Job { jobs.has(job) == is_decoding(log, job) }
}

spec fn is_right_number(decodes: Int, log: [Step], limit: u32) -> Bool {
  (limit == 0 or decodes <= limit) and every ticket: Ticket {
    if is_queued(log, ticket) { 0 < limit and decodes == limit }
  }
}

// Each decode that starts serves a request, and all that arrived before that one have older jobs.
spec fn keeps_the_order(past: [Step], step: Step) -> Bool {
  every instruction in step.instructions {
    if instruction is :render(render) and render.source is :original {
      any ticket: Ticket { is_next(past + [step], ticket, render.job) }
    }
  }
}

spec fn is_next(log: [Step], ticket: Ticket, decode: Job) -> Bool {
  awaits(log, ticket, decode) and every other: Ticket {
    if owed(log, other) is not none and arrival(log, other) < arrival(log, ticket) {
      any job: Job { awaits(log, other, job) and job.id < decode.id }
    }
  }
}

// Returns how many calls came before the ticket's present request.
spec fn arrival(log: [Step], ticket: Ticket) -> Int {
  claim log.is_empty() or result < log.size

  if log.is_empty() { return 0 }
  past = log[..log.size - 1]
  if owed(past, ticket) is none { past.size } else { arrival(past, ticket) }
}
