// The lemmas that show that a queued request's turn keeps a Sharer's claims.

part of renditions

spec fn gave_turns(instructions: [Instruction], before: Sharer, after: Sharer) -> Bool {
  first_id = before.jobs.next_id
  after.limit == before.limit
    and after.jobs.next_id >= first_id
    and every id: JobId {
      id >= first_id or after.jobs.running.get(id) == before.jobs.running.get(id)
    }
    and every ticket: Ticket {
      after.waiters.all.has(ticket) == before.waiters.all.has(ticket)
    }
    and every ticket, waiter in before.waiters.all { goes_on(ticket, waiter, after) }
    and every instruction in instructions { is_decode(instruction) }
    and renders_the_new_jobs(instructions, first_id, after.jobs.running)
    and decodes_in_turn(first_id, after)
}

spec fn adds_a_decode(job: Job, before: Map<JobId, Work>, after: Map<JobId, Work>) -> Bool {
  after.get(job.id) == Work { rendition: job.rendition, reads_original: true }
    and every id: JobId { id == job.id or after.get(id) == before.get(id) }
}

spec fn after_start(before: Waiter?, decode: Job) -> Waiter? {
  waiter = try before
  if is_queued_for(waiter, decode.rendition) {
    Waiter { ..waiter, awaits: :job(decode.id) }
  } else {
    waiter
  }
}

proof fn a_turn_keeps_the_rules(
  before: Sharer,
  job: Job,
  running: Map<JobId, Work>,
  all: Map<Ticket, Waiter>,
) {
  require job.id == before.jobs.next_id, adds_a_decode(job, before.jobs.running, running)
  require every ticket: Ticket {
    all.get(ticket) == after_start(before.waiters.all.get(ticket), job)
  }

  require every _, it in before.waiters.all {
    is_queued_for(it, job.rendition) or it.wanted != job.rendition
  }

  claim every ticket, it in all { is_well_placed(it, running) } by {
    stays_well_placed(before.waiters.all[ticket], it, job, before.jobs.running, running)
  }

  claim retries_are_alike(all)
  claim every id, _ in before.jobs.running { is_needed(id, all) }
}

spec fn is_well_placed(waiter: Waiter, running: Map<JobId, Work>) -> Bool {
  is_served(waiter, running)
    and has_first_choice(waiter, running)
    and is_rightly_queued(waiter, running)
}

proof fn stays_well_placed(
  was: Waiter,
  now: Waiter,
  job: Job,
  before: Map<JobId, Work>,
  after: Map<JobId, Work>,
) {
  require is_well_placed(was, before), after_start(was, job) == now
  require adds_a_decode(job, before, after), every id, _ in before { id < job.id }
  require is_queued_for(was, job.rendition) or was.wanted != job.rendition

  claim is_well_placed(now, after)
}

proof fn turns_stay_in_order(
  first_id: JobId,
  before: Sharer,
  first: Ticket,
  job: Job,
  after: Sharer,
) {
  require decodes_in_turn(first_id, before), had_its_turn(first, job.id, after.waiters.all)
  require adds_a_decode(job, before.jobs.running, after.jobs.running)
  require every ticket: Ticket {
    after.waiters.all.get(ticket) == after_start(before.waiters.all.get(ticket), job)
  }

  claim decodes_in_turn(first_id, after)

  prove every id, work in after.jobs.running {
    if first_id <= id and id != job.id and work.reads_original {
      before.jobs.running.get(id) == work
        and any ticket: Ticket { had_its_turn(ticket, id, before.waiters.all) }
    }
  }

  prove every ticket: Ticket, id: JobId {
    if had_its_turn(ticket, id, before.waiters.all) { had_its_turn(ticket, id, after.waiters.all) }
  }
}

// **Rule 5.** No job is making the picture, and all who want it would share its decode.
spec fn may_decode(sharer: Sharer, picture: Rendition) -> Bool {
  every _, work in sharer.jobs.running { work.rendition != picture }
    and every _, other in sharer.waiters.all {
      if other.wanted == picture { is_queued_for(other, picture) }
    }
}

// A source for the cover would have served the request, which then wouldn't be queued.
proof fn a_cover_may_be_decoded(sharer: Sharer, ticket: Ticket, shared: Rendition) {
  spec running = sharer.jobs.running

  require sharer.waiters.all.get(ticket) is some(waiter)
    and waiter.awaits is :any_decode
    and suits(shared, waiter.wanted)
  require is_possible(shared)

  claim may_decode(sharer, shared) or any _, work in running { work.rendition == shared }

  wanted = sharer.waiters.all[ticket].wanted
  prove every _, work in running {
    if suits(work.rendition, shared) { suits(work.rendition, wanted) }
  } by {
    // Whatever the cover could be made from, the request's picture could be too.
    suits_is_transitive(work.rendition, shared, wanted)
  }

  prove every _, work in running { not feeds(work, shared) }
}

// Likewise, a job that could serve the twin would have served the request.
proof fn a_twin_may_be_decoded(sharer: Sharer, ticket: Ticket) {
  require sharer.waiters.all.get(ticket)?.awaits == :any_decode

  claim may_decode(sharer, Rendition { ..sharer.waiters.all[ticket].wanted, watermark: :unmarked })

  wanted = sharer.waiters.all[ticket].wanted
  twin = Rendition { ..wanted, watermark: :unmarked }
  prove every _, work in sharer.jobs.running { not serves(work, twin) } by {
    twin_serves_too(work, wanted)
  }

  prove every _, other in sharer.waiters.all { is_queued(other) or other.wanted != twin }
}

proof fn twin_serves_too(work: Work, wanted: Rendition) {
  require is_possible(wanted) and not is_enlargement(wanted)

  claim if serves(work, Rendition { ..wanted, watermark: :unmarked }) { serves(work, wanted) }
}
