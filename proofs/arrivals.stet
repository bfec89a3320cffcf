// The lemmas that show that a new request keeps a Sharer's claims.

part of renditions

// The Sharer's claims would hold of a new request that waited for this.
spec fn fits_in(sharer: Sharer, wanted: Rendition, awaits: Wait) -> Bool {
  waiter = Waiter { wanted, arrival: sharer.waiters.next_arrival, awaits }
  is_well_placed(waiter, sharer.jobs.running) and every _, other in sharer.waiters.all {
    if other.wanted == wanted { (other.awaits is :own_decode) == (awaits is :own_decode) }
  }
}

// Whatever served the first step would have served this request, so nobody is waiting for it.
proof fn first_step_is_new(sharer: Sharer, wanted: Rendition) {
  require is_possible(wanted), nobody_is_queued(sharer.waiters.all)
  require every _, work in sharer.jobs.running { not serves(work, wanted) }

  claim every _, work in sharer.jobs.running { not serves(work, first_step(wanted)) }
  claim every _, waiter in sharer.waiters.all { waiter.wanted != first_step(wanted) }
  claim serves(Work { rendition: first_step(wanted), reads_original: true }, wanted)
}

proof fn a_first_step_keeps_the_rules(
  before: Sharer,
  ticket: Ticket,
  job: Job,
  running: Map<JobId, Work>,
  all: Map<Ticket, Waiter>,
) {
  require job.id == before.jobs.next_id, adds_a_decode(job, before.jobs.running, running)
  require not before.waiters.all.has(ticket)
  require waits_for(all, ticket, job.id), is_served(all[ticket], running)
  require every other: Ticket {
    other == ticket or all.get(other) == before.waiters.all.get(other)
  }

  require every _, work in before.jobs.running { not serves(work, all[ticket].wanted) }
  require every _, it in before.waiters.all { not is_queued(it) and it.wanted != job.rendition }

  claim every _, it in all { is_well_placed(it, running) }
  claim every id, _ in before.jobs.running { is_needed(id, all) }
}
