// What's true as `end_job` goes through a job's requests, and the lemmas that show that it keeps a
// Sharer's claims.

part of renditions

// A call of `end_job`.
spec data Ending { before: Sharer, job: JobId, outcome: Outcome }

// How far it has got. `all` is the waiting requests.
spec data Stage { jobs: Jobs, all: Map<Ticket, Waiter>, instructions: List<Instruction> }

// This is what `finish` claims, before the queue has had its turns.
spec fn Ending.is_done(self, instructions: [Instruction], after: Sharer) -> Bool {
  (was_waiting, all) = (@before.waiters.all, after.waiters.all)
  after.limit == @before.limit
    and @keeps_the_other_jobs(after.jobs)
    and @explains_instructions(instructions, all, after.jobs.running)
    and every ticket: Ticket {
      if waits_for(was_waiting, ticket, @job) {
        @has_dealt_with(ticket, all, after.jobs.running)
      } else {
        all.get(ticket) == was_waiting.get(ticket)
      }
    }
    and every id, work in after.jobs.running {
      after.limit == 0 or id < @before.jobs.next_id or not work.reads_original
    }
}

// The request is over, or else was chained and has moved on.
spec fn Ending.has_dealt_with(
  self,
  ticket: Ticket,
  all: Map<Ticket, Waiter>,
  running: Map<JobId, Work>,
) -> Bool {
  if is_due(ticket, @job, @before) { return not all.has(ticket) }
  @before.waiters.all.get(ticket) is some(was) and has_moved_on(ticket, was, @outcome, all, running)
}

// Only this job has gone, and any new ones have new ids.
spec fn Ending.keeps_the_other_jobs(self, jobs: Jobs) -> Bool {
  (was_running, first_id) = (@before.jobs.running, @before.jobs.next_id)
  not jobs.running.has(@job)
    and jobs.next_id >= first_id
    and every id, work in was_running { id == @job or jobs.running.get(id) == work }
    and every id, _ in jobs.running { was_running.has(id) or id >= first_id }
}

// This holds before and after each of the job's requests is dealt with.
spec fn Ending.explains(self, stage: Stage) -> Bool {
  @explains_jobs(stage.jobs)
    and @explains_waiters(stage.all, stage.jobs.running)
    and @explains_instructions(stage.instructions, stage.all, stage.jobs.running)
    and are_paired_apart_from(@job, stage.all, stage.jobs.running)
}

// Each new job makes a picture that this one was a source for. Under a limit, none is a decode.
spec fn Ending.explains_jobs(self, jobs: Jobs) -> Bool {
  source = @before.jobs.running.get(@job) else return false
  @keeps_the_other_jobs(jobs)
    and (@before.limit == 0 or jobs.decodes <= @before.limit)
    and every id, work in jobs.running {
      id < @before.jobs.next_id
        or (work.reads_original == (@outcome is :failed)
          and (@before.limit == 0 or @outcome is :rendered)
          and feeds(source, work.rendition))
    }
}

// Each request is as it was, unless it has left this job. Only a retry under a limit is queued.
spec fn Ending.explains_waiters(self, all: Map<Ticket, Waiter>, running: Map<JobId, Work>) -> Bool {
  was_waiting = @before.waiters.all
  every ticket: Ticket {
    if waits_for(was_waiting, ticket, @job) and not waits_for(all, ticket, @job) {
      @has_dealt_with(ticket, all, running)
    } else {
      all.get(ticket) == was_waiting.get(ticket)
    }
  }
    and every ticket, waiter in all {
      if waits_for(was_waiting, ticket, @job) and waiter.awaits != :job(@job) {
        is_queued(waiter) == (@outcome is :failed and @before.limit > 0)
      }
    }
}

// There's a render for each new job, and a reply for each request that's over.
spec fn Ending.explains_instructions(
  self,
  instructions: [Instruction],
  all: Map<Ticket, Waiter>,
  running: Map<JobId, Work>,
) -> Bool {
  renders_the_new_jobs(instructions, @before.jobs.next_id, running)
    and every instruction in instructions {
      @before.jobs.running.get(@job) is some(work)
        and follows_from(instruction, @job, work, @outcome)
    }
    and every ticket: Ticket {
      replies_to(ticket, instructions)
        == if is_due(ticket, @job, @before) and not all.has(ticket) { 1 } else { 0 }
    }
}

// The tickets are just those that wait for the job.
spec fn are_still_waiting(tickets: [Ticket], job: JobId, all: Map<Ticket, Waiter>) -> Bool {
  every ticket: Ticket { tickets.has(ticket) == waits_for(all, ticket, job) }
}

// Each job has a request, and each request is served, unless it still waits for the job that ended.
spec fn are_paired_apart_from(
  ended: JobId,
  all: Map<Ticket, Waiter>,
  running: Map<JobId, Work>,
) -> Bool {
  every id, _ in running { is_needed(id, all) }
    and every _, waiter in all { waiter.awaits == :job(ended) or is_served(waiter, running) }
}

proof fn was_served(ending: Ending, stage: Stage, ticket: Ticket) {
  require ending.explains(stage), waits_for(stage.all, ticket, ending.job)

  claim ending.before.waiters.all.get(ticket) == stage.all[ticket]
  claim is_possible(stage.all[ticket].wanted)
  claim ending.before.jobs.running.get(ending.job) is some(work)
    and (work.rendition == stage.all[ticket].wanted or feeds(work, stage.all[ticket].wanted))
}

// The sequel is the right one for this request, and is all that has happened since `was`.
spec fn Ending.took(self, ticket: Ticket, sequel: Sequel, was: Stage, now: Stage) -> Bool {
  waiter = was.all.get(ticket) else return false
  work = @before.jobs.running.get(@job) else return false
  queues = @outcome is :failed and @before.limit > 0
  every other: Ticket { other == ticket or now.all.get(other) == was.all.get(other) }
    and (sequel is :answer(_)) == (waiter.wanted == work.rendition)
    and match sequel {
      :answer(answer) => identical(now.jobs, was.jobs)
        and not now.all.has(ticket)
        and @gave(:reply(Reply { ticket, answer }), was, now)
      :wait(awaits) => identical(now.jobs, was.jobs)
        and identical(now.instructions, was.instructions)
        and now.all.get(ticket) == Waiter { ..waiter, awaits }
        and match awaits {
          :job(id) => was.jobs.running.get(id)?.rendition == waiter.wanted
          :any_decode => false
          :own_decode => queues
        }
      :start(source) => {
        render = Render { job: Job { id: was.jobs.next_id, rendition: waiter.wanted }, source }
        not queues
          and adds_a_job(render, was.jobs, now.jobs)
          and now.all.get(ticket) == Waiter { ..waiter, awaits: :job(render.job.id) }
          and @gave(:render(render), was, now)
      }
    }
}

spec fn Ending.gave(self, instruction: Instruction, was: Stage, now: Stage) -> Bool {
  identical(now.instructions, was.instructions + [instruction])
    and @before.jobs.running.get(@job) is some(work)
    and follows_from(instruction, @job, work, @outcome)
}

spec fn adds_a_job(render: Render, before: Jobs, after: Jobs) -> Bool {
  after.next_id == before.next_id + 1
    and after.decodes == before.decodes + if render.source is :original { 1 } else { 0 }
    and after.running.get(render.job.id) == work_of(render)
    and every id: JobId {
      id == render.job.id or after.running.get(id) == before.running.get(id)
    }
}

proof fn a_sequel_is_explained(
  ending: Ending,
  ticket: Ticket,
  sequel: Sequel,
  was: Stage,
  now: Stage,
) {
  require ending.explains(was), waits_for(was.all, ticket, ending.job)
  require ending.took(ticket, sequel, was, now)

  claim ending.explains(now)
  claim every other: Ticket {
    waits_for(now.all, other, ending.job)
      == (other != ticket and waits_for(was.all, other, ending.job))
  }

  was_served(ending, was, ticket)
  prove ending.job < ending.before.jobs.next_id <= was.jobs.next_id
  prove if sequel is :wait(:job(id)) { id >= ending.before.jobs.next_id }
  prove not waits_for(now.all, ticket, ending.job)
  prove every id, work in was.jobs.running { now.jobs.running.get(id) == work }
  prove ending.explains_jobs(now.jobs)
  prove ending.has_dealt_with(ticket, now.all, now.jobs.running)
  prove ending.explains_waiters(now.all, now.jobs.running)
  prove ending.explains_instructions(now.instructions, now.all, now.jobs.running)
  a_move_keeps_the_pairs(ending.job, ticket, was.all, was.jobs.running, now.all, now.jobs.running)
}

// The request leaves the job that ended. It's then over, or queued, or has a job for its picture.
proof fn a_move_keeps_the_pairs(
  ended: JobId,
  ticket: Ticket,
  was_waiting: Map<Ticket, Waiter>,
  was_running: Map<JobId, Work>,
  all: Map<Ticket, Waiter>,
  running: Map<JobId, Work>,
) {
  require are_paired_apart_from(ended, was_waiting, was_running)
  require waits_for(was_waiting, ticket, ended), not was_running.has(ended)
  require every other: Ticket { other == ticket or all.get(other) == was_waiting.get(other) }
  require every id, work in was_running { running.get(id) == work }
  require every id, _ in running { was_running.has(id) or waits_for(all, ticket, id) }
  require if all.get(ticket) is some(moved) and moved.awaits is :job(id) {
    is_possible(moved.wanted) and running.get(id)?.rendition == moved.wanted
  }

  claim are_paired_apart_from(ended, all, running)
}

proof fn an_ending_keeps_the_rules(ending: Ending, jobs: Jobs, all: Map<Ticket, Waiter>) {
  require ending.explains_jobs(jobs), ending.explains_waiters(all, jobs.running)
  require are_paired_apart_from(ending.job, all, jobs.running)
  require every _, waiter in all { waiter.awaits != :job(ending.job) }

  claim every _, waiter in all { has_first_choice(waiter, jobs.running) }
  claim every _, waiter in all { is_rightly_queued(waiter, jobs.running) }
  claim retries_are_alike(all)

  (before, job) = (ending.before, ending.job)
  (was_waiting, first_id) = (before.waiters.all, before.jobs.next_id)
  identical_requests_share_a_job(before)

  // A new job makes a picture that was chained onto this one, so no other request prefers it.
  prove every id, work in jobs.running {
    before.jobs.running.get(id) == work or any other: Ticket {
      waits_for(was_waiting, other, job) and was_waiting[other].wanted == work.rendition
    }
  }

  // Whatever a new job could serve, this one could have, so it isn't in the queue.
  prove every id, work in jobs.running {
    every _, waiter in was_waiting {
      if id >= first_id and waiter.awaits is :any_decode { not serves(work, waiter.wanted) }
    }
  }

  prove every id, work in jobs.running {
    every _, waiter in was_waiting {
      if id >= first_id and waiter.awaits is :own_decode { work.rendition != waiter.wanted }
    }
  }

  prove every other, waiter in all {
    if is_queued(waiter) and waits_for(was_waiting, other, job) {
      is_rightly_queued(waiter, jobs.running)
    }
  }

  prove every _, waiter in was_waiting {
    if waiter.awaits != :job(job) { has_first_choice(waiter, jobs.running) }
  }
}
