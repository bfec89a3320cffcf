// Drops the requests that are given up, and the jobs that only they were waiting for.

part of renditions

fn Sharer.drop_visitor(edit self, visitor: u64) -> List<Instruction> {
  spec was_waiting = old @waiters.all
  spec was_running = old @jobs.running

  claim never panics
  claim terminates

  claim every ticket: Ticket {
    @waiters.all.get(ticket)
      == if ticket.visitor == visitor { none } else { was_waiting.get(ticket) }
  }

  claim cancels_the_difference(result, was_running, @jobs.running)
  claim @jobs.next_id == old @jobs.next_id and @limit == old @limit

  var instructions = List<Instruction>()
  tickets = @waiters.of_visitor(visitor)
  for at, ticket in tickets {
    // Each job that has been dropped so far has had one cancel.
    invariant cancels_the_difference(instructions, was_running, @jobs.running)
    invariant every i in 0..at { not @waiters.all.has(tickets[i]) }
    invariant every other: Ticket {
      if other.visitor != visitor or @waiters.all.has(other) {
        @waiters.all.get(other) == was_waiting.get(other)
      }
    }

    invariant every i in at..tickets.size { @waiters.all.has(tickets[i]) }

    if @drop_request(ticket) is some(job) { instructions.push(:cancel(job)) }
  }

  instructions
}

// Forgets a request, and its job too if no other request waits for that. Returns the job to cancel.
fn Sharer.drop_request(edit self, ticket: Ticket) -> JobId? {
  proved require @waiters.all.has(ticket)
  claim never panics
  claim every other: Ticket {
    @waiters.all.get(other) == if other == ticket { none } else { (old @waiters.all).get(other) }
  }

  claim every id: JobId { (result == id) == waits_alone(ticket, id, old @waiters.all) }
  claim every id: JobId {
    @jobs.running.get(id) == if result == id { none } else { (old @jobs.running).get(id) }
  }

  claim @jobs.next_id == old @jobs.next_id and @limit == old @limit
  claim @jobs.decodes <= old @jobs.decodes

  :job(job) = @waiters.remove(ticket).awaits else return none
  if @waiters.any_await_job(job) { return none }
  @jobs.remove(job)
  job
}

spec fn cancels_the_difference(
  instructions: [Instruction],
  before: Map<JobId, Work>,
  after: Map<JobId, Work>,
) -> Bool {
  every instruction in instructions { instruction is :cancel(id) and before.has(id) }
    and every i in 0..instructions.size, j in 0..i { instructions[i] != instructions[j] }
    and every id: JobId {
      after.get(id) == if instructions.has(:cancel(id)) { none } else { before.get(id) }
    }
}
