// The lemmas that show that a new request keeps a Sharer's claims.

part of renditions

// The Sharer's claims would hold of a new request that waited for this.
spec fn fits_in(sharer: Sharer, wanted: Rendition, awaits: Wait) -> Bool {
  waiter = Waiter { wanted, arrival: sharer.waiters.next_arrival, awaits }
  is_well_placed(waiter, sharer.jobs.running) and every _, other in sharer.waiters.all {
    if other.wanted == wanted { (other.awaits is :own_decode) == (awaits is :own_decode) }
  }
}

// Whatever served the first step would have served this request, so nobody is waiting for it.
proof fn first_step_is_new(sharer: Sharer, wanted: Rendition) {
  require is_possible(wanted), nobody_is_queued(sharer.waiters.all)
  require every _, work in sharer.jobs.running { not serves(work, wanted) }

  claim every _, work in sharer.jobs.running { not serves(work, first_step(wanted)) }
  claim every _, waiter in sharer.waiters.all { waiter.wanted != first_step(wanted) }
  claim serves(Work { rendition: first_step(wanted), reads_original: true }, wanted)
}
