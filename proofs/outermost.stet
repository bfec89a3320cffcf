// The lemma that shows that the requests that are highest on each axis stand for all the rest.

part of backlog

spec fn reach(tree: PointTree, tickets: [Ticket], axis: Axis, height: u64) -> Bool {
  height == 0 or any top in tickets { tree.get(top) is some(peak) and height <= peak[axis] }
}

proof fn highest_stand_for_all(
  backlog: Backlog,
  tree: PointTree,
  tickets: [Ticket],
  wanted: Rendition,
) {
  require not is_empty(wanted) and not is_enlargement(wanted)
  require every ticket in tickets {
    backlog.pictures.get(ticket) is some(it)
      and it.photo == wanted.photo
      and tree.get(ticket) == point_of(it)
  }

  require every axis in 0..axes { reach(tree, tickets, axis, point_of(wanted)[axis]) }

  claim stand_for(backlog.pictures_of(tickets), wanted)

  // A crop's width is never 0, so its axis has a highest ticket.
  prove any axis in 0..axes { point_of(wanted)[axis] > 0 }
  prove every source: Rendition {
    if every ticket in tickets {
      backlog.pictures.get(ticket) is some(it) and suits(source, it)
    } {
      suits(source, wanted)
    }
  } by {
    prove backlog.pictures.get(tickets[0]) is some(it)
      and suits(source, it)
      and not is_empty(it)
      and not is_enlargement(it)
    prove every it: Rendition {
      if not is_empty(it) and not is_enlargement(it) and suits(source, it) {
        lies_below(point_of(it), point_of(source))
      }
    } by {
      suits_just_what_lies_below(source, it)
    }

    // On each axis, one of the tickets is between the wanted picture and the source.
    prove lies_below(point_of(wanted), point_of(source))

    // So the source suits it.
    suits_just_what_lies_below(source, wanted)
  }
}
