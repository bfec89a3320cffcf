// The lemmas that show that a queued request's turn keeps a Sharer's claims.

part of renditions

proof fn a_turn_keeps_the_rules(
  before: Sharer,
  job: Job,
  running: Map<JobId, Work>,
  all: Map<Ticket, Waiter>,
) {
  require job.id == before.jobs.next_id, adds_a_decode(job, before.jobs.running, running)
  require every ticket: Ticket {
    all.get(ticket) == after_start(before.waiters.all.get(ticket), job)
  }

  require every _, it in before.waiters.all {
    is_queued_for(it, job.rendition) or it.wanted != job.rendition
  }

  claim every ticket, it in all { is_well_placed(it, running) } by {
    stays_well_placed(before.waiters.all[ticket], it, job, before.jobs.running, running)
  }

  claim retries_are_alike(all)
  claim every id, _ in before.jobs.running { is_needed(id, all) }
}

spec fn is_well_placed(waiter: Waiter, running: Map<JobId, Work>) -> Bool {
  is_served(waiter, running)
    and has_first_choice(waiter, running)
    and is_rightly_queued(waiter, running)
}

proof fn stays_well_placed(
  was: Waiter,
  now: Waiter,
  job: Job,
  before: Map<JobId, Work>,
  after: Map<JobId, Work>,
) {
  require is_well_placed(was, before), after_start(was, job) == now
  require adds_a_decode(job, before, after), every id, _ in before { id < job.id }
  require is_queued_for(was, job.rendition) or was.wanted != job.rendition

  claim is_well_placed(now, after)
}

proof fn twin_serves_too(work: Work, wanted: Rendition) {
  require is_possible(wanted) and not is_enlargement(wanted)

  claim if serves(work, Rendition { ..wanted, watermark: :unmarked }) { serves(work, wanted) }
}
