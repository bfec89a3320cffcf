// The terms in which renditions.stet states its claims. None of this is built into the library.

part of renditions

// These describe a Sharer between calls.

spec fn serves(work: Work, wanted: Rendition) -> Bool {
  opaque
  is_possible(wanted) and (work.rendition == wanted or feeds(work, wanted))
}

spec fn is_served(waiter: Waiter, running: Map<JobId, Work>) -> Bool {
  :job(job) = waiter.awaits else return true
  running.get(job) is some(work) and serves(work, waiter.wanted)
}

// A job for the very picture comes first, and then the oldest source.
spec fn has_first_choice(waiter: Waiter, running: Map<JobId, Work>) -> Bool {
  :job(job) = waiter.awaits else return true
  running.get(job)?.rendition == waiter.wanted or every id, work in running {
    work.rendition != waiter.wanted and if feeds(work, waiter.wanted) { job <= id }
  }
}

spec fn is_rightly_queued(waiter: Waiter, running: Map<JobId, Work>) -> Bool {
  wanted = waiter.wanted
  match waiter.awaits {
    :job(_) => true
    :any_decode => is_possible(wanted)
      and not is_enlargement(wanted)
      and every _, work in running { not serves(work, wanted) }
    :own_decode => is_possible(wanted) and every _, work in running { work.rendition != wanted }
  }
}

spec fn retries_are_alike(all: Map<Ticket, Waiter>) -> Bool {
  every _, a in all {
    every _, b in all {
      if a.wanted == b.wanted and a.awaits is :own_decode { b.awaits is :own_decode }
    }
  }
}

spec fn shares_jobs(all: Map<Ticket, Waiter>) -> Bool {
  every _, a in all {
    every _, b in all {
      if a.wanted == b.wanted { a.awaits == b.awaits }
    }
  }
}

spec fn is_needed(job: JobId, all: Map<Ticket, Waiter>) -> Bool {
  any ticket: Ticket { waits_for(all, ticket, job) }
}

pub spec fn wastes_no_room(sharer: Sharer) -> Bool {
  nobody_is_queued(sharer.waiters.all) or is_full(sharer)
}

spec fn is_full(sharer: Sharer) -> Bool { 0 < sharer.limit <= sharer.jobs.decodes }

spec fn nobody_is_queued(all: Map<Ticket, Waiter>) -> Bool {
  every _, waiter in all { not is_queued(waiter) }
}

// These say what a call does with the requests.

spec fn waits_alone(ticket: Ticket, job: JobId, all: Map<Ticket, Waiter>) -> Bool {
  every other: Ticket { waits_for(all, other, job) == (other == ticket) }
}

spec fn is_due(ticket: Ticket, job: JobId, sharer: Sharer) -> Bool {
  sharer.waiters.all.get(ticket) is some(waiter)
    and waiter.awaits == :job(job)
    and sharer.jobs.running.get(job)?.rendition == waiter.wanted
}

// A request whose source has ended has a job for its very picture, or is queued for one. That job
// reads the original only if the source failed.
pub spec fn has_moved_on(
  ticket: Ticket,
  before: Waiter,
  outcome: Outcome,
  all: Map<Ticket, Waiter>,
  running: Map<JobId, Work>,
) -> Bool {
  waiter = all.get(ticket) else return false
  waiter.wanted == before.wanted and waiter.arrival == before.arrival and match waiter.awaits {
    :job(job) => running.get(job)
      == Work { rendition: before.wanted, reads_original: outcome is :failed }
    :any_decode => false
    :own_decode => outcome is :failed
  }
}

// The request is as it was, unless it has left the queue for a job that can serve it.
pub spec fn goes_on(ticket: Ticket, before: Waiter, sharer: Sharer) -> Bool {
  waiter = sharer.waiters.all.get(ticket) else return false
  if waiter == before { return true }

  :job(job) = waiter.awaits else return false
  waiter.wanted == before.wanted and waiter.arrival == before.arrival and match before.awaits {
    :job(_) => false
    :any_decode => true
    :own_decode => sharer.jobs.running.get(job)
      == Work { rendition: before.wanted, reads_original: true }
  }
}

// Each decode from `first_id` on serves a request whose turn had come.
pub spec fn decodes_in_turn(first_id: JobId, sharer: Sharer) -> Bool {
  every id, work in sharer.jobs.running {
    if id >= first_id and work.reads_original {
      any ticket: Ticket { had_its_turn(ticket, id, sharer.waiters.all) }
    }
  }
}

// The request waits for this job, and all that arrived before it wait for older ones.
pub spec fn had_its_turn(ticket: Ticket, job: JobId, all: Map<Ticket, Waiter>) -> Bool {
  waits_for(all, ticket, job) and every _, other in all {
    if other.arrival < all[ticket].arrival { other.awaits is :job(id) and id < job }
  }
}

// These describe a call's instructions.

pub spec fn replies_to(ticket: Ticket, instructions: [Instruction]) -> Int {
  instructions.count(it => it is :reply(reply) and reply.ticket == ticket)
}

spec fn is_decode(instruction: Instruction) -> Bool {
  instruction is :render(render) and render.source is :original
}

spec fn work_of(render: Render) -> Work {
  Work { rendition: render.job.rendition, reads_original: render.source is :original }
}

// The reply comes first, then a cancel if there is one, and then any decodes.
pub spec fn is_withdrawal(instructions: [Instruction], ticket: Ticket) -> Bool {
  instructions.first() == :reply(Reply { ticket, answer: :withdrawn })
    and every i in 1..instructions.size {
      is_decode(instructions[i]) or (i == 1 and instructions[i] is :cancel(_))
    }
}

spec fn follows_from(instruction: Instruction, id: JobId, work: Work, outcome: Outcome) -> Bool {
  match instruction {
    :reply(reply) => if outcome is :rendered {
      reply.answer == :picture(id)
    } else {
      reply.answer is :render_failed
    }
    :render(render) => match render.source {
      :picture(cutout) => outcome is :rendered
        and cutout.job == Job { id, rendition: work.rendition }
        and feeds(work, render.job.rendition)
        and locates(cutout.region, work.rendition, render.job.rendition.crop)
      :original => outcome is :failed
    }
    :cancel(_) => false
  }
}

pub spec fn renders_the_new_jobs(
  instructions: [Instruction],
  first_id: JobId,
  running: Map<JobId, Work>,
) -> Bool {
  every instruction in instructions {
    if instruction is :render(render) {
      render.job.id >= first_id and running.get(render.job.id) == work_of(render)
    }
  }
    and every id: JobId {
      instructions.count(it => it is :render(render) and render.job.id == id)
        == if id >= first_id and running.has(id) { 1 } else { 0 }
    }
}
