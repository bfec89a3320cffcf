// Starts decodes for the queue when there's room.

part of renditions

fn Sharer.has_room(self) -> Bool { @limit == 0 or @jobs.decodes < @limit }

// Starts decodes for the queued requests that arrived first, while there's room.
fn Sharer.give_turns(edit self) -> List<Instruction> {
  claim never panics except [out_of_ids, sorted.SortedMap.count_one_more]
  claim terminates
  claim wastes_no_room(self) and gave_turns(result, old self, self)
  claim if wastes_no_room(old self) { result.is_empty() and identical(self, old self) }

  var instructions = List<Instruction>()
  while @has_room() and @waiters.first_in_queue() is some(first) {
    decreases @waiters.queue_size()
    invariant gave_turns(instructions, old self, self)
    invariant if wastes_no_room(old self) { instructions.is_empty() and identical(self, old self) }

    spec before = self
    job = @give_turn(first)
    proof turns_stay_in_order(old @jobs.next_id, before, first, job, self)
    instructions.push(:render(Render { job, source: :original }))
  }

  instructions
}

// Starts a decode for the first in the queue. Every queued request that it can serve waits for it.
fn Sharer.give_turn(edit self, first: Ticket) -> Job {
  spec was_waiting = old @waiters.all
  spec was_queued = (old @waiters).queue_size()

  proved require not is_full(self), @waiters.all.has(first), is_queued(@waiters.all[first])
  proved require every _, it in @waiters.all {
    if is_queued(it) { @waiters.all[first].arrival <= it.arrival }
  }

  claim never panics except [out_of_ids, sorted.SortedMap.count_one_more]
  claim result.id == old @jobs.next_id and @jobs.next_id == result.id + 1 and @limit == old @limit
  claim adds_a_decode(result, old @jobs.running, @jobs.running)
  claim every ticket: Ticket {
    @waiters.all.get(ticket) == after_start(was_waiting.get(ticket), result)
  }

  claim had_its_turn(first, result.id, @waiters.all)
  claim @waiters.queue_size() < was_queued

  prove every _, it in was_waiting {
    if it.awaits is :job(id) { id < @jobs.next_id }
  }

  job = @jobs.start(@decode_for(first), reads_original: true)
  tickets = @waiters.search_queue(job.rendition)
  for at, ticket in tickets {
    invariant every other: Ticket {
      @waiters.all.get(other) == was_waiting.get(other)
        or @waiters.all.get(other) == after_start(was_waiting.get(other), job)
    }

    invariant every i in 0..at { waits_for(@waiters.all, tickets[i], job.id) }
    invariant @waiters.queue_size()
      <= was_queued - if waits_for(@waiters.all, first, job.id) { 1 } else { 0 }

    @waiters.move(ticket, :job(job.id))
  }

  prove every ticket: Ticket {
    @waiters.all.get(ticket) == after_start(was_waiting.get(ticket), job)
  }

  prove waits_for(@waiters.all, first, job.id)
  proof a_turn_keeps_the_rules(old self, job, @jobs.running, @waiters.all)
  job
}

// Returns what to make from the original when a queued request gets its turn.
fn Sharer.decode_for(self, ticket: Ticket) -> Rendition {
  proved require @waiters.all.has(ticket), is_queued(@waiters.all[ticket])
  claim is_queued_for(@waiters.all[ticket], result) and may_decode(self, result)

  waiter = @waiters.all[ticket]
  if waiter.awaits is :own_decode { return waiter.wanted }

  // Only a derived job could be making the cover, since a decode of it would serve this request.
  shared = cover(@waiters.pictures_to_cover(waiter.wanted.photo))
  proof a_cover_may_be_decoded(self, ticket, shared)
  proof a_twin_may_be_decoded(self, ticket)
  if @jobs.making(shared) is none { shared } else { waiter.wanted.twin() }
}
