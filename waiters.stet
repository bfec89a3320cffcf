// Keeps the requests that are owed a reply, and finds them by their job or their visitor.

import ./jobs { JobId }
import ./multimap { MultiMap }
import ./picture { Rendition }

// Names a request. The server chooses both numbers: one for the connection, and one that tells
// apart the requests that are waiting on it.
pub data Ticket { visitor: u64, request: u64 }

// A request that has had no reply yet, and the running job that it waits for. That job makes either
// the wanted picture or a source for it. A chained picture has no job of its own until its source
// has finished, so a job is needed exactly as long as it has a waiter.
pub data Waiter { wanted: Rendition, job: JobId }

pub type Waiters {
  pub readonly all: Map<Ticket, Waiter> = Map(),
  by_job: MultiMap<JobId, Ticket> = MultiMap.new(),
  by_visitor: MultiMap<u64, Ticket> = MultiMap.new(),
}
  claim every job: JobId, ticket: Ticket {
    @by_job.has(job, ticket) == waits_for(@all, ticket, job)
  }
  claim every visitor: u64, ticket: Ticket {
    @by_visitor.has(visitor, ticket) == (@all.has(ticket) and ticket.visitor == visitor)
  }

pub spec fn waits_for(all: Map<Ticket, Waiter>, ticket: Ticket, job: JobId) -> Bool {
  all.get(ticket) is some(waiter) and waiter.job == job
}

pub fn Waiters.new() -> Waiters { Waiters {} }

pub fn Waiters.need(self, job: JobId) -> Bool {
  claim result == any ticket: Ticket { waits_for(@all, ticket, job) }

  @by_job.has_key(job)
}

pub fn Waiters.of_job(self, job: JobId) -> List<Ticket> {
  claim every ticket: Ticket { result.has(ticket) == waits_for(@all, ticket, job) }
  claim every i in 0..result.size, j in 0..i { result[i] != result[j] }

  @by_job.members(job)
}

pub fn Waiters.of_visitor(self, visitor: u64) -> List<Ticket> {
  claim every ticket: Ticket {
    result.has(ticket) == (@all.has(ticket) and ticket.visitor == visitor)
  }

  claim every i in 0..result.size, j in 0..i { result[i] != result[j] }

  @by_visitor.members(visitor)
}

pub fn Waiters.add(edit self, ticket: Ticket, waiter: Waiter) {
  proved require not @all.has(ticket)
  claim @all.get(ticket) == waiter
  claim every other: Ticket { other == ticket or @all.get(other) == (old @all).get(other) }

  @all[ticket] = waiter
  @by_job.add(waiter.job, ticket)
  @by_visitor.add(ticket.visitor, ticket)
}

pub fn Waiters.remove(edit self, ticket: Ticket) -> Waiter {
  proved require @all.has(ticket)
  claim (old @all).get(ticket) == result and not @all.has(ticket)
  claim every other: Ticket { other == ticket or @all.get(other) == (old @all).get(other) }

  waiter = @all.swap_remove(ticket) else panic("only a waiting request is removed")
  @by_job.remove(waiter.job, ticket)
  @by_visitor.remove(ticket.visitor, ticket)
  waiter
}
