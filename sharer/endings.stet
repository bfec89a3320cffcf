// Answers the requests whose job has ended, and moves on those that were chained onto it.

part of renditions

fn Sharer.end_job(edit self, job: JobId, outcome: Outcome) -> List<Instruction> {
  spec was_waiting = old @waiters.all
  spec was_running = old @jobs.running

  claim never panics except [out_of_ids, sorted.SortedMap.count_one_more]
  claim terminates
  claim if not was_running.has(job) { result.is_empty() and identical(self, old self) }

  claim every ticket: Ticket {
    replies_to(ticket, result) == if is_due(ticket, job, old self) { 1 } else { 0 }
  }

  claim every ticket: Ticket {
    if is_due(ticket, job, old self) {
      not @waiters.all.has(ticket)
    } else if waits_for(was_waiting, ticket, job) {
      has_moved_on(ticket, was_waiting[ticket], outcome, @waiters.all, @jobs.running)
    } else {
      @waiters.all.get(ticket) == was_waiting.get(ticket)
    }
  }

  claim every instruction in result { follows_from(instruction, job, was_running[job], outcome) }

  claim not @jobs.running.has(job) and @jobs.next_id >= old @jobs.next_id
  claim every id, work in was_running { id == job or @jobs.running.get(id) == work }
  claim renders_the_new_jobs(result, old @jobs.next_id, @jobs.running)
  claim every id, _ in @jobs.running { was_running.has(id) or id >= old @jobs.next_id }
  claim @limit == old @limit
  claim every id, work in @jobs.running {
    @limit == 0 or id < old @jobs.next_id or not work.reads_original
  }

  proof identical_requests_share_a_job(self)
  ended = Job { id: job, rendition: @jobs.running.get(job)?.rendition else return [] }
  @jobs.remove(job)

  answer: Answer = if outcome is :rendered { :picture(job) } else { :render_failed }
  var instructions = List<Instruction>()
  tickets = @waiters.of_job(job)
  for at, ticket in tickets {
    invariant job < old @jobs.next_id <= @jobs.next_id and not @jobs.running.has(job)
    invariant every id, work in was_running { id == job or @jobs.running.get(id) == work }
    invariant every id, _ in @jobs.running { was_running.has(id) or id >= old @jobs.next_id }
    invariant @limit == 0 or @jobs.decodes <= @limit
    invariant every id, work in @jobs.running {
      id < old @jobs.next_id
        or (work.reads_original == (outcome is :failed)
          and (@limit == 0 or outcome is :rendered)
          and feeds(was_running[job], work.rendition))
    }

    invariant every other, waiter in @waiters.all {
      if waits_for(was_waiting, other, job) and waiter.awaits != :job(job) {
        is_queued(waiter) == (outcome is :failed and @limit > 0)
      }
    }

    invariant renders_the_new_jobs(instructions, old @jobs.next_id, @jobs.running)
    invariant every instruction in instructions {
      follows_from(instruction, job, was_running[job], outcome)
    }

    invariant every other: Ticket {
      replies_to(other, instructions)
        == if is_due(other, job, old self) and not @waiters.all.has(other) { 1 } else { 0 }
    }

    invariant every other: Ticket {
      if waits_for(was_waiting, other, job) and not waits_for(@waiters.all, other, job) {
        if is_due(other, job, old self) {
          not @waiters.all.has(other)
        } else {
          has_moved_on(other, was_waiting[other], outcome, @waiters.all, @jobs.running)
        }
      } else {
        @waiters.all.get(other) == was_waiting.get(other)
      }
    }

    invariant every i in at..tickets.size { waits_for(@waiters.all, tickets[i], job) }
    invariant every other, waiter in @waiters.all {
      if waiter.awaits == :job(job) {
        any i in at..tickets.size { tickets[i] == other }
      }
    }

    invariant every _, waiter in @waiters.all {
      if waiter.awaits == :job(job) {
        serves(was_running[job], waiter.wanted)
      } else {
        is_served(waiter, @jobs.running)
      }
    }

    invariant every id, _ in @jobs.running { is_needed(id, @waiters.all) }

    spec before = @jobs.running
    wanted = @waiters.all[ticket].wanted
    prove serves(was_running[job], wanted)
    prove every id, _ in @jobs.running { is_needed(id, @waiters.all) }
    if wanted == ended.rendition {
      _ = @waiters.remove(ticket)
      instructions.push(:reply(Reply { ticket, answer }))
      continue
    }

    // With no limit there's no queue, and a retry starts at once, among the replies.
    if outcome is :failed and @limit > 0 {
      @waiters.move(ticket, :own_decode)
      continue
    }

    next = @jobs.making(wanted) else {
      source = source_after(ended, outcome, wanted)
      started = @jobs.start(wanted, reads_original: source is :original)
      instructions.push(:render(Render { job: started, source }))
      started.id
    }

    prove @jobs.running.get(next)?.rendition == wanted
    prove every id, work in before { @jobs.running.get(id) == work }
    prove every id, _ in @jobs.running { id == next or is_needed(id, @waiters.all) }
    prove every _, waiter in @waiters.all {
      waiter.awaits == :job(job) or is_served(waiter, @jobs.running)
    }

    prove serves(@jobs.running[next], wanted)
    spec rest = @waiters.all
    @waiters.move(ticket, :job(next))
    prove waits_for(@waiters.all, ticket, next)
    prove every other, waiter in rest { other == ticket or @waiters.all.get(other) == waiter }
  }

  // A new job makes a picture that was chained onto this one, so no other request prefers it.
  prove every id, work in @jobs.running {
    was_running.get(id) == work or any other: Ticket {
      waits_for(was_waiting, other, job) and was_waiting[other].wanted == work.rendition
    }
  }

  // Whatever a new job could serve, this one could have, so it isn't in the queue.
  prove every id, work in @jobs.running {
    every _, waiter in was_waiting {
      if id >= old @jobs.next_id and waiter.awaits is :any_decode {
        not serves(work, waiter.wanted)
      }
    }
  }

  prove every id, work in @jobs.running {
    every _, waiter in was_waiting {
      if id >= old @jobs.next_id and waiter.awaits is :own_decode {
        work.rendition != waiter.wanted
      }
    }
  }

  prove every other, waiter in @waiters.all {
    if is_queued(waiter) and waits_for(was_waiting, other, job) {
      is_rightly_queued(waiter, @jobs.running)
    }
  }

  prove every _, waiter in was_waiting {
    if waiter.awaits != :job(job) { has_first_choice(waiter, @jobs.running) }
  }

  instructions
}

// A picture whose source has failed goes back to the original. Chaining it again could keep it
// waiting behind one failure after another.
fn source_after(ended: Job, outcome: Outcome, wanted: Rendition) -> Source {
  proved require is_possible(wanted), suits(ended.rendition, wanted)

  match outcome {
    :rendered => :picture(Cutout { job: ended, region: ended.rendition.region_of(wanted.crop) })
    :failed => :original
  }
}
