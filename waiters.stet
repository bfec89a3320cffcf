// Keeps the requests that are owed a reply, and finds them by their job, their visitor or their
// place in the queue.

import sorted { SortedMap }
import ./backlog { Backlog }
import ./jobs { JobId, out_of_ids }
import ./multimap { MultiMap }
import ./picture {
  Photo, Rendition, is_enlargement, is_possible, more_stand_for_as_much, stand_for, suits,
}
import ./ticket { Ticket }

// What a request is waiting for. One that has no job is queued.
pub type Wait =
  | job(JobId)  // A running job, which makes either the wanted picture or a source for it.
  | any_decode  // Any decode that can serve it. If its turn comes first, it starts a cover.
  | own_decode  // A decode of its very picture, since it's an enlargement or a retry.

// A request that has had no reply yet. A chained picture has no job of its own until its source has
// finished, so a job is needed exactly as long as it has a waiter.
pub data Waiter { wanted: Rendition, arrival: Int, awaits: Wait }

pub type Waiters {
  pub readonly all: Map<Ticket, Waiter> = Map(),
  pub readonly next_arrival: Int = 0,
  by_job: MultiMap<JobId, Ticket> = MultiMap.new(),
  by_visitor: MultiMap<u64, Ticket> = MultiMap.new(),
  queue: SortedMap<Int, Ticket> = SortedMap.new(),
  for_any_decode: Backlog = Backlog.new(),
  for_own_decode: MultiMap<Rendition, Ticket> = MultiMap.new(),
}
  claim every job: JobId, ticket: Ticket {
    @by_job.has(job, ticket) == waits_for(@all, ticket, job)
  }
  claim every visitor: u64, ticket: Ticket {
    @by_visitor.has(visitor, ticket) == (@all.has(ticket) and ticket.visitor == visitor)
  }
  claim every ticket: Ticket, wanted: Rendition {
    @for_any_decode.has(ticket, wanted) == wants(@all, ticket, wanted, :any_decode)
  }
  claim every ticket: Ticket, wanted: Rendition {
    @for_own_decode.has(wanted, ticket) == wants(@all, ticket, wanted, :own_decode)
  }

  // No two requests arrived at once, and the queue has just those that have no job.
  claim every _, waiter in @all { waiter.arrival < @next_arrival }
  claim every a, first in @all {
    every b, second in @all { a == b or first.arrival != second.arrival }
  }
  claim @queue.is_valid()
  claim every ticket, waiter in @all {
    if is_queued(waiter) { @queue.get(waiter.arrival) == ticket }
  }
  claim every entry in @queue.entries() {
    @all.get(entry.value) is some(waiter) and is_queued(waiter) and waiter.arrival == entry.key
  }
  claim @queue.size == @all.values().count(waiter => is_queued(waiter))

pub spec fn is_queued(waiter: Waiter) -> Bool { waiter.awaits is not :job(_) }

pub spec fn wants(
  all: Map<Ticket, Waiter>,
  ticket: Ticket,
  wanted: Rendition,
  awaits: Wait,
) -> Bool {
  all.get(ticket) is some(waiter) and waiter.wanted == wanted and waiter.awaits == awaits
}

// The request is queued, and a decode of `made` would serve it.
pub spec fn is_queued_for(waiter: Waiter, made: Rendition) -> Bool {
  match waiter.awaits {
    :job(_) => false
    :any_decode => suits(made, waiter.wanted)
    :own_decode => made == waiter.wanted
  }
}

pub spec fn waits_for(all: Map<Ticket, Waiter>, ticket: Ticket, job: JobId) -> Bool {
  all.get(ticket) is some(waiter) and waiter.awaits == :job(job)
}

pub fn Waiters.new() -> Waiters { Waiters {} }

pub fn Waiters.any_await_job(self, job: JobId) -> Bool {
  claim result == any ticket: Ticket { waits_for(@all, ticket, job) }

  @by_job.has_key(job)
}

pub fn Waiters.of_job(self, job: JobId) -> List<Ticket> {
  claim every ticket: Ticket { result.has(ticket) == waits_for(@all, ticket, job) }
  claim every i in 0..result.size, j in 0..i { result[i] != result[j] }

  @by_job.members(job)
}

pub fn Waiters.of_visitor(self, visitor: u64) -> List<Ticket> {
  claim every ticket: Ticket {
    result.has(ticket) == (@all.has(ticket) and ticket.visitor == visitor)
  }

  claim every i in 0..result.size, j in 0..i { result[i] != result[j] }

  @by_visitor.members(visitor)
}

pub fn Waiters.queue_size(self) -> Int {
  claim result == @all.values().count(waiter => is_queued(waiter))
  claim (result == 0) == every _, waiter in @all { not is_queued(waiter) }

  @queue.size
}

// Returns the queued request that arrived first.
pub fn Waiters.first_in_queue(self) -> Ticket? {
  claim if result is some(first) { @all.has(first) and is_queued(@all[first]) }
  claim every _, waiter in @all {
    if is_queued(waiter) {
      result is some(first) and @all[first].arrival <= waiter.arrival
    }
  }

  @queue.first()?.value
}

// Returns whether this picture is queued as an enlargement or a retry.
pub fn Waiters.any_await_own_decode(self, picture: Rendition) -> Bool {
  claim result == any ticket: Ticket { wants(@all, ticket, picture, :own_decode) }

  @for_own_decode.has_key(picture)
}

// Returns enough of the photo's queued pictures that their cover is the cover of them all.
// Enlargements and retries are left out.
pub fn Waiters.pictures_to_cover(self, photo: Photo) -> List<Rendition> {
  claim every it in result {
    it.photo == photo and any ticket: Ticket { wants(@all, ticket, it, :any_decode) }
  }

  claim every _, waiter in @all {
    if waiter.awaits is :any_decode and waiter.wanted.photo == photo {
      stand_for(result, waiter.wanted)
    }
  }

  tickets = @for_any_decode.outermost(photo)
  pictures = tickets.map(ticket => @all[ticket].wanted)
  proof more_stand_for_as_much(@for_any_decode.pictures_of(tickets), pictures)
  pictures
}

// Returns the queued requests that a decode of `made` can serve, in the order that they arrived.
// It changes no request, and edits only because a search puts the photo's tree in order.
pub fn Waiters.search_queue(edit self, made: Rendition) -> List<Ticket> {
  claim every ticket in result { @all.has(ticket) and is_queued_for(@all[ticket], made) }
  claim every ticket, waiter in @all {
    if is_queued_for(waiter, made) { result.has(ticket) }
  }

  var tickets = @for_own_decode.members(made) + @for_any_decode.search(made)
  tickets.sort_by_int(ticket => @all[ticket].arrival)
  tickets
}

// Adds a request that has just arrived.
pub fn Waiters.add(edit self, ticket: Ticket, wanted: Rendition, awaits: Wait) {
  proved require not @all.has(ticket),
    if awaits is :any_decode { is_possible(wanted) and not is_enlargement(wanted) }
  claim @all.get(ticket) == Waiter { wanted, arrival: old @next_arrival, awaits }
  claim every other: Ticket { other == ticket or @all.get(other) == (old @all).get(other) }

  arrival = @next_arrival
  @next_arrival = arrival.checked_add(1) else out_of_ids()
  @insert(ticket, Waiter { wanted, arrival, awaits })
}

// Has a request wait for something else. If it's queued again, it goes by when it first arrived.
pub fn Waiters.move(edit self, ticket: Ticket, awaits: Wait) {
  proved require @all.has(ticket), awaits is not :any_decode
  claim @all.get(ticket) == Waiter { ..(old @all)[ticket], awaits }
  claim if awaits is :job(_) {
    @queue_size() == (old self).queue_size() - if is_queued((old @all)[ticket]) { 1 } else { 0 }
  }

  claim every other: Ticket { other == ticket or @all.get(other) == (old @all).get(other) }

  waiter = @remove(ticket)
  @insert(ticket, Waiter { ..waiter, awaits })
}

fn Waiters.insert(edit self, ticket: Ticket, waiter: Waiter) {
  proved require not @all.has(ticket)
  proved require if waiter.awaits is :any_decode {
    is_possible(waiter.wanted) and not is_enlargement(waiter.wanted)
  }

  proved require waiter.arrival < @next_arrival,
    every _, it in @all { it.arrival != waiter.arrival }
  claim @all.get(ticket) == waiter and @next_arrival == old @next_arrival
  claim @queue.size == old @queue.size + if is_queued(waiter) { 1 } else { 0 }
  claim every other: Ticket { other == ticket or @all.get(other) == (old @all).get(other) }

  @all[ticket] = waiter
  @by_visitor.add(ticket.visitor, ticket)
  if waiter.awaits is not :job(_) { _ = @queue.put(waiter.arrival, ticket) }
  match waiter.awaits {
    :job(job) => @by_job.add(job, ticket)
    :any_decode => @for_any_decode.add(ticket, waiter.wanted)
    :own_decode => @for_own_decode.add(waiter.wanted, ticket)
  }
}

pub fn Waiters.remove(edit self, ticket: Ticket) -> Waiter {
  proved require @all.has(ticket)
  claim (old @all).get(ticket) == result and not @all.has(ticket)
  claim @next_arrival == old @next_arrival
  claim @queue.size == old @queue.size - if is_queued(result) { 1 } else { 0 }
  claim every other: Ticket { other == ticket or @all.get(other) == (old @all).get(other) }

  waiter = @all.swap_remove(ticket) else panic("only a waiting request is removed")
  @by_visitor.remove(ticket.visitor, ticket)
  if waiter.awaits is not :job(_) { _ = @queue.remove(waiter.arrival) }
  match waiter.awaits {
    :job(job) => @by_job.remove(job, ticket)
    :any_decode => @for_any_decode.remove(ticket, waiter.wanted)
    :own_decode => @for_own_decode.remove(waiter.wanted, ticket)
  }

  waiter
}
