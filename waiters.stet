// Keeps the requests that are owed a reply, and finds them by their job or their visitor.

import ./jobs { JobId }
import ./multimap { MultiMap }
import ./picture { Rendition }

// Names a request. The server chooses both numbers: one for the connection, and one that tells
// apart the requests that are waiting on it.
pub data Ticket { visitor: u64, request: u64 }

// A request that has had no reply yet, and the running job that it waits for. That job makes either
// the wanted picture or a source for it. A chained picture has no job of its own until its source
// has finished, so a job is needed exactly as long as it has a waiter.
pub data Waiter { wanted: Rendition, job: JobId }

pub type Waiters {
  pub readonly all: Map<Ticket, Waiter> = Map(),
  by_job: MultiMap<JobId, Ticket> = MultiMap.new(),
  by_visitor: MultiMap<u64, Ticket> = MultiMap.new(),
}

pub fn Waiters.new() -> Waiters { Waiters {} }

pub fn Waiters.need(self, job: JobId) -> Bool { @by_job.has_key(job) }

pub fn Waiters.of_job(self, job: JobId) -> List<Ticket> { @by_job.members(job) }

pub fn Waiters.of_visitor(self, visitor: u64) -> List<Ticket> { @by_visitor.members(visitor) }

pub fn Waiters.add(edit self, ticket: Ticket, waiter: Waiter) {
  @all[ticket] = waiter
  @by_job.add(waiter.job, ticket)
  @by_visitor.add(ticket.visitor, ticket)
}

pub fn Waiters.remove(edit self, ticket: Ticket) -> Waiter {
  waiter = @all.swap_remove(ticket) else panic("only a waiting request is removed")
  @by_job.remove(waiter.job, ticket)
  @by_visitor.remove(ticket.visitor, ticket)
  waiter
}
