// The lemmas that show that after each call, a Sharer still knows just what the log says.

part of proved

proof fn is_ready_for_a_call(sharer: Sharer, past: [Step]) {
  require agrees(sharer, past), knows_the_retries(sharer, past)

  claim knows_who_awaits(sharer, past)
  claim every id, work in sharer.jobs.running {
    is_running(past, Job { id, rendition: work.rendition })
  }

  claim every _, waiter in sharer.waiters.all {
    if waiter.awaits is :job(id) {
      is_possible(waiter.wanted)
        and (sharer.jobs.running.get(id)?.rendition == waiter.wanted
          or not is_enlargement(waiter.wanted))
    }
  } by {
    enlargements_have_no_source(waiter.wanted)
  }

  awaits_its_job(sharer, past)
}

proof fn a_call_keeps_the_rules(before: Sharer, past: [Step], step: Step, after: Sharer) {
  spec log = past + [step]

  require agrees(before, past), second_jobs_are_last(before, past)
  require knows_the_retries(before, past), knows_the_order(before, past)
  require changes_the_requests(before, step, after), changes_the_jobs(before, step, after)
  require changes_the_waits(before, step.call, after), wastes_no_room(after)
  require after.limit == 0 or decodes_in_turn(before.jobs.next_id, after)

  claim agrees(after, log) and second_jobs_are_last(after, log)
  claim knows_the_retries(after, log) and knows_the_order(after, log)
  claim nobody_is_stranded(log, after.limit)
  claim nothing_is_wasted(log)
  claim keeps_the_limit(log, after.limit)
  claim after.limit == 0 or keeps_the_order(past, step)

  awaits_its_job(before, past)
  still_agrees(before, past, step, after)
  still_knows_the_order(before, past, step, after)
  still_knows_the_retries(before, past, step, after)
  second_jobs_stay_last(before, past, step, after)
  pairs_requests_and_jobs(after, log)
  counts_the_decodes(after, log)
  turns_are_fair(before, past, step, after)
}

// These three say what any call does to a Sharer, so that the lemmas needn't ask which it was.

spec fn changes_the_requests(before: Sharer, step: Step, after: Sharer) -> Bool {
  every ticket: Ticket {
    after.waiters.all.get(ticket)?.wanted
      == if replies_to(ticket, step.instructions) > 0 {
        none
      } else {
        owed_on(step.call, ticket, before.waiters.all.get(ticket)?.wanted)
      }
  }
}

spec fn changes_the_jobs(before: Sharer, step: Step, after: Sharer) -> Bool {
  first_id = before.jobs.next_id
  after.jobs.next_id >= first_id
    and renders_the_new_jobs(step.instructions, first_id, after.jobs.running)
    and every id: JobId {
      id >= first_id
        or after.jobs.running.get(id)
          == if ends(step, id) { none } else { before.jobs.running.get(id) }
    }
}

spec fn changes_the_waits(before: Sharer, call: Call, after: Sharer) -> Bool {
  every ticket, waiter in after.waiters.all { came_about(ticket, waiter, before, call, after) }
}

spec fn came_about(
  ticket: Ticket,
  waiter: Waiter,
  before: Sharer,
  call: Call,
  after: Sharer,
) -> Bool {
  was = before.waiters.all.get(ticket)
    else return call == :request(ticket, waiter.wanted)
      and waiter.arrival == before.waiters.next_arrival
      and is_retry(waiter)
        == any _, other in before.waiters.all { other.wanted == waiter.wanted and is_retry(other) }

  if call is :finish(id, outcome) and was.awaits == :job(id) {
    before.jobs.running.get(id)?.rendition != was.wanted
      and is_possible(was.wanted)
      and not is_enlargement(was.wanted)
      and has_moved_on(ticket, was, outcome, after.waiters.all, after.jobs.running)
  } else {
    goes_on(ticket, was, after)
  }
}

proof fn still_agrees(before: Sharer, past: [Step], step: Step, after: Sharer) {
  require agrees(before, past)
  require changes_the_requests(before, step, after), changes_the_jobs(before, step, after)

  claim agrees(after, past + [step])
}

proof fn still_knows_the_order(before: Sharer, past: [Step], step: Step, after: Sharer) {
  require agrees(before, past), knows_the_order(before, past)
  require changes_the_waits(before, step.call, after)

  claim knows_the_order(after, past + [step])

  prove every ticket, waiter in after.waiters.all {
    if before.waiters.all.get(ticket) is some(was) {
      waiter.arrival == was.arrival
        and arrival(past + [step], ticket) == arrival(past, ticket)
        and arrival(past, ticket) < past.size
    } else {
      waiter.arrival == before.waiters.next_arrival and arrival(past + [step], ticket) == past.size
    }
  }
}

proof fn still_knows_the_retries(before: Sharer, past: [Step], step: Step, after: Sharer) {
  require agrees(before, past), agrees(after, past + [step]), knows_the_retries(before, past)
  require changes_the_waits(before, step.call, after)

  claim knows_the_retries(after, past + [step])

  prove every ticket, waiter in after.waiters.all {
    is_queued_retry(past + [step], waiter.wanted) == is_retry(waiter)
  } by {
    knows_one_retry(ticket, waiter, before, past, step, after)
  }
}

proof fn knows_one_retry(
  ticket: Ticket,
  waiter: Waiter,
  before: Sharer,
  past: [Step],
  step: Step,
  after: Sharer,
) {
  require agrees(before, past), agrees(after, past + [step]), knows_the_retries(before, past)
  require after.waiters.all.get(ticket) == waiter,
    came_about(ticket, waiter, before, step.call, after)

  claim is_queued_retry(past + [step], waiter.wanted) == is_retry(waiter)

  (log, wanted) = (past + [step], waiter.wanted)
  has_first_choices(before, past)
  prove owed(log, ticket) == wanted
  prove is_queued_retry(past, wanted)
    == any _, other in before.waiters.all { other.wanted == wanted and is_retry(other) }
  if before.waiters.all.get(ticket)?.awaits is some(:job(id)) {
    prove is_first_choice(past, wanted, Job { id, rendition: before.jobs.running[id].rendition })
  }

  if waiter.awaits is :job(id) {
    prove is_running(log, Job { id, rendition: after.jobs.running[id].rendition })
  }
}

proof fn second_jobs_stay_last(before: Sharer, past: [Step], step: Step, after: Sharer) {
  require agrees(before, past), knows_who_awaits(before, past), second_jobs_are_last(before, past)
  require agrees(after, past + [step]), knows_who_awaits(after, past + [step])
  require changes_the_jobs(before, step, after), changes_the_waits(before, step.call, after)

  claim second_jobs_are_last(after, past + [step])

  prove every ticket, _ in after.waiters.all {
    if is_on_last_job(before, ticket) { is_on_last_job(after, ticket) }
  }

  prove every ticket: Ticket, job: Job {
    if after.waiters.all.has(ticket) and awaits(past, ticket, job) {
      awaits(past + [step], ticket, job) or is_on_last_job(after, ticket)
    }
  }

  prove every ticket: Ticket, job: Job {
    if after.waiters.all.has(ticket)
        and awaits(past, ticket, job)
        and is_on_last_job(before, ticket) {
      awaits(past + [step], ticket, job)
    }
  }
}

proof fn turns_are_fair(before: Sharer, past: [Step], step: Step, after: Sharer) {
  spec log = past + [step]

  require agrees(after, log), knows_who_awaits(after, log), knows_the_order(after, log)
  require changes_the_jobs(before, step, after)

  claim if decodes_in_turn(before.jobs.next_id, after) { keeps_the_order(past, step) }

  names_each_job(after, log)
  prove every ticket: Ticket, job: Job {
    if is_running(log, job) and had_its_turn(ticket, job.id, after.waiters.all) {
      is_next(log, ticket, job)
    }
  }

  prove every instruction in step.instructions {
    if instruction is :render(render) { is_running(log, render.job) }
  }
}
