// The lemmas that show that a queued request's turn keeps a Sharer's claims.

part of renditions

spec fn gave_turns(instructions: [Instruction], before: Sharer, after: Sharer) -> Bool {
  first_id = before.jobs.next_id
  after.limit == before.limit
    and after.jobs.next_id >= first_id
    and every id: JobId {
      id >= first_id or after.jobs.running.get(id) == before.jobs.running.get(id)
    }
    and every ticket: Ticket {
      after.waiters.all.has(ticket) == before.waiters.all.has(ticket)
    }
    and every ticket, waiter in before.waiters.all { goes_on(ticket, waiter, after) }
    and every instruction in instructions { is_decode(instruction) }
    and renders_the_new_jobs(instructions, first_id, after.jobs.running)
    and decodes_in_turn(first_id, after)
}

spec fn adds_a_decode(job: Job, before: Map<JobId, Work>, after: Map<JobId, Work>) -> Bool {
  after.get(job.id) == Work { rendition: job.rendition, reads_original: true }
    and every id: JobId { id == job.id or after.get(id) == before.get(id) }
}

spec fn after_start(before: Waiter?, decode: Job) -> Waiter? {
  waiter = try before
  if is_queued_for(waiter, decode.rendition) {
    Waiter { ..waiter, awaits: :job(decode.id) }
  } else {
    waiter
  }
}

proof fn a_turn_keeps_the_rules(
  before: Sharer,
  job: Job,
  running: Map<JobId, Work>,
  all: Map<Ticket, Waiter>,
) {
  require job.id == before.jobs.next_id, adds_a_decode(job, before.jobs.running, running)
  require every ticket: Ticket {
    all.get(ticket) == after_start(before.waiters.all.get(ticket), job)
  }

  require every _, it in before.waiters.all {
    is_queued_for(it, job.rendition) or it.wanted != job.rendition
  }

  claim every ticket, it in all { is_well_placed(it, running) } by {
    stays_well_placed(before.waiters.all[ticket], it, job, before.jobs.running, running)
  }

  claim retries_are_alike(all)
  claim every id, _ in before.jobs.running { is_needed(id, all) }
}

spec fn is_well_placed(waiter: Waiter, running: Map<JobId, Work>) -> Bool {
  is_served(waiter, running)
    and has_first_choice(waiter, running)
    and is_rightly_queued(waiter, running)
}

proof fn stays_well_placed(
  was: Waiter,
  now: Waiter,
  job: Job,
  before: Map<JobId, Work>,
  after: Map<JobId, Work>,
) {
  require is_well_placed(was, before), after_start(was, job) == now
  require adds_a_decode(job, before, after), every id, _ in before { id < job.id }
  require is_queued_for(was, job.rendition) or was.wanted != job.rendition

  claim is_well_placed(now, after)
}

proof fn twin_serves_too(work: Work, wanted: Rendition) {
  require is_possible(wanted) and not is_enlargement(wanted)

  claim if serves(work, Rendition { ..wanted, watermark: :unmarked }) { serves(work, wanted) }
}
