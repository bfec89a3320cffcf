// Proves the rules for any order of calls. Nothing here is built into the library.
//
// The rules are stated as the server sees them: in terms of the calls that it made and the
// instructions that it got back, and never of what's inside a Sharer.

import ./jobs { Job, JobId }
import ./picture { Rendition, is_possible }
import ./renditions { Answer, Instruction, Outcome, Sharer, replies_to }
import ./waiters { Ticket }

pub type Call = request(Ticket, Rendition) | disconnect(u64) | finish(JobId, Outcome)

pub data Step { call: Call, instructions: List<Instruction> }

// Makes the calls on a new Sharer. In each claim, `result[..n]` is all that came before `step`.
pub fn run(calls: [Call]) -> List<Step> {
  claim result.size == calls.size and every n, step in result { step.call == calls[n] }

  // **Rules 2 and 4.** A request gets at most one reply, none once its visitor has left, and no
  // picture but its own.
  claim every n, step in result { replies_rightly(result[..n], step) }

  // A job's id is never used again, so a job that ends late can't be taken for another.
  claim every id: JobId { times_started(result, id) <= 1 }

  var sharer = Sharer.new(), log = List<Step>()
  for at, call in calls {
    invariant log.size == at and every n, step in log { step.call == calls[n] }
    invariant agrees(sharer, log)
    invariant every n, step in log { replies_rightly(log[..n], step) }

    step = make(edit sharer, call, proof_only(log))
    log.push(step)
  }

  log
}

// Returns the picture that the ticket is still waiting for, if it is.
spec fn owed(log: [Step], ticket: Ticket) -> Rendition? {
  step = log.last() else return none
  if replies_to(ticket, step.instructions) > 0 { return none }
  owed_on(step.call, ticket, owed(log[..log.size - 1], ticket))
}

// The same, when a call has been made but its instructions haven't been carried out.
spec fn owed_on(call: Call, ticket: Ticket, before: Rendition?) -> Rendition? {
  match call {
    :request(asker, wanted) if asker == ticket and before is none => wanted
    :disconnect(visitor) if visitor == ticket.visitor => none
    else => before
  }
}

// The server was told to render this job, and it has neither finished nor been canceled.
spec fn is_running(log: [Step], job: Job) -> Bool {
  step = log.last() else return false
  starts(step, job) or (is_running(log[..log.size - 1], job) and not ends(step, job.id))
}

spec fn starts(step: Step, job: Job) -> Bool {
  any instruction in step.instructions { instruction is :render(render) and render.job == job }
}

spec fn ends(step: Step, id: JobId) -> Bool {
  (step.call is :finish(finished, _) and finished == id) or step.instructions.has(:cancel(id))
}

spec fn times_started(log: [Step], id: JobId) -> Int {
  log.sum(step => step.instructions.count(it => it is :render(render) and render.job.id == id))
}

spec fn replies_rightly(past: [Step], step: Step) -> Bool {
  every ticket: Ticket { replies_to(ticket, step.instructions) <= 1 }
    and every instruction in step.instructions {
      if instruction is :reply(reply) {
        owed_on(step.call, reply.ticket, owed(past, reply.ticket)) is some(wanted)
          and is_right_answer(reply.answer, wanted, past, step.call)
      }
    }
}

// Unless it's a refusal, an answer says how a job for exactly that picture has just ended.
spec fn is_right_answer(answer: Answer, wanted: Rendition, past: [Step], call: Call) -> Bool {
  if not is_possible(wanted) { return answer is :refused(_) }

  :finish(id, outcome) = call else return false
  is_running(past, Job { id, rendition: wanted })
    and answer == if outcome is :rendered { :picture(id) } else { :render_failed }
}

// The rest is the proof. It shows that a Sharer always knows just what the log says.

spec fn agrees(sharer: Sharer, log: [Step]) -> Bool {
  every ticket: Ticket { owed(log, ticket) == sharer.waiters.all.get(ticket)?.wanted }
    and every job: Job {
      is_running(log, job) == (sharer.jobs.running.get(job.id) == job.rendition)
    }
    and every id: JobId {
      times_started(log, id) <= if id < sharer.jobs.next_id { 1 } else { 0 }
    }
}

fn make(edit sharer: Sharer, call: Call, past: ProofOnly<List<Step>>) -> Step {
  proved require agrees(sharer, past)
  claim result.call == call
  claim agrees(sharer, past + [result])
  claim replies_rightly(past, result)

  instructions = match call {
    :request(ticket, wanted) => sharer.request(ticket, wanted) catch :ticket_in_use { [] }
    :disconnect(visitor) => sharer.disconnect(visitor)
    :finish(job, outcome) => sharer.finish(job, outcome)
  }

  Step { call, instructions }
}
