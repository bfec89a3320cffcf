// What it means for a Sharer to know just what the log of its calls says, and the lemmas that show
// that the rules follow from that. steps.stet shows that each call keeps it true.

part of proved

spec fn agrees(sharer: Sharer, log: [Step]) -> Bool {
  every ticket: Ticket { owed(log, ticket) == sharer.waiters.all.get(ticket)?.wanted }
    and every job: Job {
      is_running(log, job) == (sharer.jobs.running.get(job.id)?.rendition == job.rendition)
    }
    and every job: Job {
      is_decoding(log, job)
        == (sharer.jobs.running.get(job.id)
          == Work { rendition: job.rendition, reads_original: true })
    }
    and every id: JobId {
      times_started(log, id) <= if id < sharer.jobs.next_id { 1 } else { 0 }
    }
}

spec fn knows_the_retries(sharer: Sharer, log: [Step]) -> Bool {
  every _, waiter in sharer.waiters.all { is_queued_retry(log, waiter.wanted) == is_retry(waiter) }
}

spec fn is_retry(waiter: Waiter) -> Bool {
  waiter.awaits is :own_decode and is_possible(waiter.wanted) and not is_enlargement(waiter.wanted)
}

spec fn knows_the_order(sharer: Sharer, log: [Step]) -> Bool {
  every a, first in sharer.waiters.all {
    every b, second in sharer.waiters.all {
      if arrival(log, a) < arrival(log, b) { first.arrival < second.arrival }
    }
  }
}

// A request that has already outlasted a job now has one for its very picture, or is queued for it.
spec fn second_jobs_are_last(sharer: Sharer, log: [Step]) -> Bool {
  every ticket: Ticket {
    jobs_outlasted(log, ticket) <= if is_on_last_job(sharer, ticket) { 1 } else { 0 }
  }
}

spec fn is_on_last_job(sharer: Sharer, ticket: Ticket) -> Bool {
  waiter = sharer.waiters.all.get(ticket) else return false
  match waiter.awaits {
    :job(id) => sharer.jobs.running.get(id)?.rendition == waiter.wanted
    :any_decode => false
    :own_decode => true
  }
}

// A job that reads the original leaves room for one more scaling.
spec fn jobs_are_sharp(log: [Step]) -> Bool {
  every job: Job {
    if is_running(log, job) { is_scaled_at_most(log, job.id, 2) }
  }
    and every job: Job {
      if is_decoding(log, job) { is_scaled_at_most(log, job.id, 1) }
    }
}

proof fn jobs_stay_sharp(past: [Step], step: Step) {
  require jobs_are_sharp(past), directs_rightly(past, step), replies_rightly(past, step)

  claim jobs_are_sharp(past + [step])
  claim sends_sharp_pictures(past, step)
}

spec fn knows_who_awaits(sharer: Sharer, log: [Step]) -> Bool {
  every ticket: Ticket, job: Job {
    awaits(log, ticket, job)
      == (waits_for(sharer.waiters.all, ticket, job.id)
        and sharer.jobs.running.get(job.id)?.rendition == job.rendition)
  }
}

proof fn awaits_its_job(sharer: Sharer, log: [Step]) {
  require agrees(sharer, log), knows_the_retries(sharer, log)

  claim knows_who_awaits(sharer, log)

  has_first_choices(sharer, log)
}

// Only a retry is kept from its first choice.
proof fn has_first_choices(sharer: Sharer, log: [Step]) {
  require agrees(sharer, log)

  claim every _, waiter in sharer.waiters.all {
    every job: Job {
      is_retry(waiter)
        or is_first_choice(log, waiter.wanted, job)
          == (waiter.awaits == :job(job.id) and is_running(log, job))
    }
  }

  prove every id, work in sharer.jobs.running {
    is_running(log, Job { id, rendition: work.rendition })
  }

  prove every job: Job, wanted: Rendition {
    if is_running(log, job) {
      is_source_of(log, job, wanted) == feeds(sharer.jobs.running[job.id], wanted)
    }
  }

  prove every _, waiter in sharer.waiters.all {
    every job: Job {
      if waiter.awaits is :job(id) {
        is_first_choice(log, waiter.wanted, job) == (id == job.id and is_running(log, job))
      }
    }
  }

  prove every _, waiter in sharer.waiters.all {
    every job: Job {
      if waiter.awaits is :any_decode { not is_first_choice(log, waiter.wanted, job) }
    }
  }

  prove every _, waiter in sharer.waiters.all {
    every job: Job {
      if waiter.awaits is :own_decode and is_first_choice(log, waiter.wanted, job) {
        is_possible(waiter.wanted) and not is_enlargement(waiter.wanted)
      }
    }
  } by {
    enlargements_have_no_source(waiter.wanted)
  }
}

proof fn pairs_requests_and_jobs(sharer: Sharer, log: [Step]) {
  require agrees(sharer, log), knows_the_retries(sharer, log), second_jobs_are_last(sharer, log)

  claim nobody_is_stranded(log, sharer.limit)
  claim nothing_is_wasted(log)

  awaits_its_job(sharer, log)
  prove every ticket, waiter in sharer.waiters.all {
    if waiter.awaits is :job(id) {
      awaits(log, ticket, Job { id, rendition: sharer.jobs.running[id].rendition })
    }
  }
}

proof fn counts_the_decodes(sharer: Sharer, log: [Step]) {
  require agrees(sharer, log), knows_who_awaits(sharer, log), wastes_no_room(sharer)

  claim keeps_the_limit(log, sharer.limit)

  decodes = sharer.jobs.running.entry_list()
    .filter(it => it.value.reads_original)
    .map(it => Job { id: it.key, rendition: it.value.rendition })
  prove decodes.size == sharer.jobs.decodes
  prove decodes.all_distinct(job => job.id)
  prove are_the_decodes(decodes, log)
  names_each_job(sharer, log)
  prove is_right_number(decodes.size, log, sharer.limit)
}

proof fn names_each_job(sharer: Sharer, log: [Step]) {
  require knows_who_awaits(sharer, log)

  claim every ticket, waiter in sharer.waiters.all {
    if waiter.awaits is :job(id) {
      awaits(log, ticket, Job { id, rendition: sharer.jobs.running[id].rendition })
    }
  }
}
