// Proves the rules for any order of calls. Nothing here is built into the library.
//
// The rules are stated as the server sees them: in terms of the calls that it made and the
// instructions that it got back, and never of what's inside a Sharer.

import ./jobs { Job, JobId, Work }
import ./picture { Rendition, is_possible, lacks_only_the_mark, locates, suits }
import ./renditions { Answer, Cutout, Instruction, Outcome, Render, Sharer, replies_to }
import ./waiters { Ticket, waits_for }

pub type Call = request(Ticket, Rendition) | disconnect(u64) | finish(JobId, Outcome)

pub data Step { call: Call, instructions: List<Instruction> }

// Makes the calls on a new Sharer. In each claim, `result[..n]` is all that came before `step`.
pub fn run(calls: [Call]) -> List<Step> {
  claim result.size == calls.size and every n, step in result { step.call == calls[n] }

  // **Rules 2 and 4.** A request gets at most one reply, none once its visitor has left, and no
  // picture but its own.
  claim every n, step in result { replies_rightly(result[..n], step) }

  // **Rules 2 and 3.** Until its reply, a request always waits for a running job, and it outlasts
  // at most one. So the end of its second job brings the reply, whoever else comes and goes.
  claim every n in 0..=result.size { nobody_is_stranded(result[..n]) }

  // **Rules 1, 3 and 7.** A source is a suitable job that has just rendered, from the original
  // unless only a mark is added. A job is canceled only when all who waited for it have left.
  claim every n, step in result { directs_rightly(result[..n], step) }

  // **Rules 5 and 6.** Each running job has a request waiting for it, and no two make one picture.
  claim every n in 0..=result.size { nothing_is_wasted(result[..n]) }

  // **Rule 7.** No picture is scaled more than twice on its way from the original.
  claim every n, step in result { sends_sharp_pictures(result[..n], step) }

  // A job's id is never used again, so a job that ends late can't be taken for another.
  claim every id: JobId { times_started(result, id) <= 1 }

  var sharer = Sharer.new(), log = List<Step>()
  for call in calls {
    // This is what joins the claims about single calls into claims about a whole run.
    invariant agrees(sharer, log) and second_jobs_are_last(sharer, log)

    // The limit on scaling follows from the rules above, with no need to look inside the Sharer.
    invariant jobs_are_sharp(log)

    step = make(edit sharer, call, proof_only(log))
    proof jobs_stay_sharp(log, step)
    log.push(step)
  }

  log
}

// Returns the picture that the ticket is still waiting for, if it is.
spec fn owed(log: [Step], ticket: Ticket) -> Rendition? {
  step = log.last() else return none
  if replies_to(ticket, step.instructions) > 0 { return none }
  owed_on(step.call, ticket, owed(log[..log.size - 1], ticket))
}

// The same, when a call has been made but its instructions haven't been carried out.
spec fn owed_on(call: Call, ticket: Ticket, before: Rendition?) -> Rendition? {
  match call {
    :request(asker, wanted) if asker == ticket and before is none => wanted
    :disconnect(visitor) if visitor == ticket.visitor => none
    else => before
  }
}

// The server was told to render this job, and it has neither finished nor been canceled.
spec fn is_running(log: [Step], job: Job) -> Bool {
  step = log.last() else return false
  starts(step, job) or (is_running(log[..log.size - 1], job) and not ends(step, job.id))
}

// The same, of a job that was told to read the original.
spec fn is_decoding(log: [Step], job: Job) -> Bool {
  step = log.last() else return false
  step.instructions.has(:render(Render { job, source: :original }))
    or (is_decoding(log[..log.size - 1], job) and not ends(step, job.id))
}

spec fn is_source_of(log: [Step], job: Job, wanted: Rendition) -> Bool {
  suits(job.rendition, wanted)
    and (is_decoding(log, job) or lacks_only_the_mark(job.rendition, wanted))
}

spec fn starts(step: Step, job: Job) -> Bool {
  any instruction in step.instructions { instruction is :render(render) and render.job == job }
}

spec fn ends(step: Step, id: JobId) -> Bool {
  (step.call is :finish(finished, _) and finished == id) or step.instructions.has(:cancel(id))
}

spec fn times_started(log: [Step], id: JobId) -> Int {
  log.sum(step => step.instructions.count(it => it is :render(render) and render.job.id == id))
}

spec fn replies_rightly(past: [Step], step: Step) -> Bool {
  every ticket: Ticket { replies_to(ticket, step.instructions) <= 1 }
    and every instruction in step.instructions {
      if instruction is :reply(reply) {
        owed_on(step.call, reply.ticket, owed(past, reply.ticket)) is some(wanted)
          and is_right_answer(reply.answer, wanted, past, step.call)
      }
    }
}

// Unless it's a refusal, an answer says how a job for exactly that picture has just ended.
spec fn is_right_answer(answer: Answer, wanted: Rendition, past: [Step], call: Call) -> Bool {
  if not is_possible(wanted) { return answer is :refused(_) }

  :finish(id, outcome) = call else return false
  is_running(past, Job { id, rendition: wanted })
    and answer == if outcome is :rendered { :picture(id) } else { :render_failed }
}

spec fn nobody_is_stranded(log: [Step]) -> Bool {
  every ticket: Ticket {
    if owed(log, ticket) is not none {
      any job: Job { awaits(log, ticket, job) } and jobs_outlasted(log, ticket) <= 1
    }
  }
}

// A request waits for the job that makes its very picture, or else for the oldest source of it.
spec fn awaits(log: [Step], ticket: Ticket, job: Job) -> Bool {
  wanted = owed(log, ticket) else return false
  if not is_running(log, job) { return false }
  if job.rendition == wanted { return true }

  is_source_of(log, job, wanted) and every other: Job {
    if is_running(log, other) {
      other.rendition != wanted and if is_source_of(log, other, wanted) { job.id <= other.id }
    }
  }
}

// Counts the times that the ticket's present request has had to go on to another job.
spec fn jobs_outlasted(log: [Step], ticket: Ticket) -> Int {
  if log.is_empty() or owed(log, ticket) is none { return 0 }

  past = log[..log.size - 1]
  has_moved = any job: Job { awaits(past, ticket, job) and not awaits(log, ticket, job) }
  jobs_outlasted(past, ticket) + if has_moved { 1 } else { 0 }
}

spec fn directs_rightly(past: [Step], step: Step) -> Bool {
  every instruction in step.instructions {
    match instruction {
      :render(render) => has_right_source(render, past, step.call)
      :cancel(id) => is_abandoned(id, past, step.call)
      :reply(_) => true
    }
  }
}

spec fn has_right_source(render: Render, past: [Step], call: Call) -> Bool {
  :picture(cutout) = render.source else return true
  call == :finish(cutout.job.id, :rendered)
    and is_running(past, cutout.job)
    and is_source_of(past, cutout.job, render.job.rendition)
    and locates(cutout.region, cutout.job.rendition, render.job.rendition.crop)
}

spec fn is_abandoned(id: JobId, past: [Step], call: Call) -> Bool {
  :disconnect(visitor) = call else return false
  any rendition: Rendition { is_running(past, Job { id, rendition }) }
    and every ticket: Ticket, job: Job {
      if job.id == id and awaits(past, ticket, job) { ticket.visitor == visitor }
    }
}

spec fn nothing_is_wasted(log: [Step]) -> Bool {
  every job: Job {
    if is_running(log, job) {
      any ticket: Ticket { awaits(log, ticket, job) } and every id: JobId {
        if is_running(log, Job { ..job, id }) { id == job.id }
      }
    }
  }
}

spec fn sends_sharp_pictures(past: [Step], step: Step) -> Bool {
  every instruction in step.instructions {
    if instruction is :reply(reply) and reply.answer is :picture(id) {
      is_scaled_at_most(past, id, 2)
    }
  }
}

// Follows a job's picture back to the original, through the instructions that made it.
spec fn is_scaled_at_most(log: [Step], id: JobId, times: Int) -> Bool {
  step = log.last() else return false
  past = log[..log.size - 1]
  is_scaled_at_most(past, id, times) or any instruction in step.instructions {
    instruction is :render(render) and render.job.id == id and match render.source {
      :original => times >= 1
      :picture(cutout) => is_scaled_at_most(past, cutout.job.id, times - 1)
        or (is_copy(cutout, render.job.rendition) and is_scaled_at_most(past, cutout.job.id, times))
    }
  }
}

// A render counts as scaling unless it takes all of its source, pixel for pixel.
spec fn is_copy(cutout: Cutout, made: Rendition) -> Bool {
  (source, region) = (cutout.job.rendition, cutout.region)
  made.width == source.width
    and made.height == source.height
    and region.left == 0.0
    and region.top == 0.0
    and region.right == F64(source.width)
    and region.bottom == F64(source.height)
}

// The rest is the proof. It shows that a Sharer always knows just what the log says.

spec fn agrees(sharer: Sharer, log: [Step]) -> Bool {
  every ticket: Ticket { owed(log, ticket) == sharer.waiters.all.get(ticket)?.wanted }
    and every job: Job {
      is_running(log, job) == (sharer.jobs.running.get(job.id)?.rendition == job.rendition)
    }
    and every job: Job {
      is_decoding(log, job)
        == (sharer.jobs.running.get(job.id)
          == Work { rendition: job.rendition, reads_original: true })
    }
    and every id: JobId {
      times_started(log, id) <= if id < sharer.jobs.next_id { 1 } else { 0 }
    }
}

// A request that has already outlasted a job now has one for its very picture.
spec fn second_jobs_are_last(sharer: Sharer, log: [Step]) -> Bool {
  every ticket: Ticket {
    jobs_outlasted(log, ticket)
      <= if sharer.waiters.all.get(ticket) is some(waiter)
          and waiter.awaits is :job(id)
          and sharer.jobs.running.get(id)?.rendition == waiter.wanted {
            1
          } else {
            0
          }
  }
}

// A job that reads the original leaves room for one more scaling.
spec fn jobs_are_sharp(log: [Step]) -> Bool {
  every job: Job {
    if is_running(log, job) { is_scaled_at_most(log, job.id, 2) }
  }
    and every job: Job {
      if is_decoding(log, job) { is_scaled_at_most(log, job.id, 1) }
    }
}

proof fn jobs_stay_sharp(past: [Step], step: Step) {
  require jobs_are_sharp(past), directs_rightly(past, step), replies_rightly(past, step)

  claim jobs_are_sharp(past + [step])
  claim sends_sharp_pictures(past, step)
}

spec fn knows_who_awaits(sharer: Sharer, log: [Step]) -> Bool {
  every ticket: Ticket, job: Job {
    awaits(log, ticket, job)
      == (waits_for(sharer.waiters.all, ticket, job.id)
        and sharer.jobs.running.get(job.id)?.rendition == job.rendition)
  }
}

proof fn awaits_its_job(sharer: Sharer, log: [Step]) {
  require agrees(sharer, log)

  claim knows_who_awaits(sharer, log)

  prove every id, work in sharer.jobs.running {
    is_running(log, Job { id, rendition: work.rendition })
  }
}

proof fn pairs_requests_and_jobs(sharer: Sharer, log: [Step]) {
  require agrees(sharer, log), second_jobs_are_last(sharer, log)

  claim nobody_is_stranded(log)
  claim nothing_is_wasted(log)

  awaits_its_job(sharer, log)
  prove every ticket, waiter in sharer.waiters.all {
    if waiter.awaits is :job(id) {
      awaits(log, ticket, Job { id, rendition: sharer.jobs.running[id].rendition })
    }
  }
}

fn make(edit sharer: Sharer, call: Call, past: ProofOnly<List<Step>>) -> Step {
  proved require agrees(sharer, past), second_jobs_are_last(sharer, past)
  claim result.call == call
  claim agrees(sharer, past + [result])
  claim second_jobs_are_last(sharer, past + [result])
  claim replies_rightly(past, result)
  claim nobody_is_stranded(past + [result])
  claim directs_rightly(past, result)
  claim nothing_is_wasted(past + [result])

  proof awaits_its_job(sharer, past)
  prove every id, work in sharer.jobs.running {
    is_running(past, Job { id, rendition: work.rendition })
  }

  instructions = match call {
    :request(ticket, wanted) => sharer.request(ticket, wanted) catch :ticket_in_use { [] }
    :disconnect(visitor) => sharer.disconnect(visitor)
    :finish(job, outcome) => sharer.finish(job, outcome)
  }

  step = Step { call, instructions }
  spec log = past + [step]
  proof awaits_its_job(sharer, log)
  proof pairs_requests_and_jobs(sharer, log)
  step
}
