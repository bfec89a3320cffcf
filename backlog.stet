// Keeps the queued requests that any source could serve. Finds those that a given one can, and
// those that decide their photo's cover.
//
// A turn may serve just one of a photo's requests, so going through them all for each turn would
// take quadratic time. Instead, each picture is a point in its photo's tree, and a source can
// make just the pictures whose points are below its own.

part proofs/outermost

import ./picture { Photo, Rendition, is_empty, is_enlargement, stand_for, suits }
import ./point { Axis, axes, lies_below, point_of, suits_just_what_lies_below }
import ./point_tree { PointTree }
import ./ticket { Ticket }

pub type Backlog {
  trees: Map<Photo, PointTree> = Map(),
  pictures: ProofOnly<SpecMap<Ticket, Rendition>> = proof_only(SpecMap()),
}
  claim every ticket: Ticket {
    if @pictures.get(ticket) is some(it) { not is_empty(it) and not is_enlargement(it) }
  }
  claim every photo: Photo, ticket: Ticket {
    @trees.get(photo)?.get(ticket)
      == if @pictures.get(ticket) is some(it) and it.photo == photo { point_of(it) } else { none }
  }

pub spec fn Backlog.has(self, ticket: Ticket, wanted: Rendition) -> Bool {
  opaque
  @pictures.get(ticket) == wanted
}

pub spec fn Backlog.pictures_of(self, tickets: [Ticket]) -> [Rendition] {
  claim every it in result {
    any ticket in tickets { @has(ticket, it) }
  }

  tickets.filter_map(ticket => @pictures.get(ticket))
}

pub fn Backlog.new() -> Backlog {
  claim every ticket: Ticket, wanted: Rendition { not result.has(ticket, wanted) }

  Backlog {}
}

pub fn Backlog.add(edit self, ticket: Ticket, wanted: Rendition) {
  proved require not is_empty(wanted) and not is_enlargement(wanted),
    every it: Rendition { not @has(ticket, it) }
  claim every other: Ticket, it: Rendition {
    @has(other, it) == ((old self).has(other, it) or (other == ticket and it == wanted))
  }

  if edit @trees.get(wanted.photo) is some(tree) {
    tree.add(ticket, point_of(wanted))
  } else {
    @trees[wanted.photo] = PointTree.new(ticket, point_of(wanted))
  }

  @pictures = proof_only(@pictures.with_entry(ticket, wanted))
}

pub fn Backlog.remove(edit self, ticket: Ticket, wanted: Rendition) {
  proved require @has(ticket, wanted)
  claim every other: Ticket, it: Rendition {
    @has(other, it) == ((old self).has(other, it) and not (other == ticket and it == wanted))
  }

  @pictures = proof_only(@pictures.without(ticket))
  edit tree = @trees[wanted.photo]
  tree.remove(ticket)
  if tree.is_empty() { @trees.swap_remove(wanted.photo) }
}

// Returns a few of the photo's requests, which have the same cover as all of them.
pub fn Backlog.outermost(self, photo: Photo) -> List<Ticket> {
  claim every ticket in result {
    any it: Rendition { @has(ticket, it) and it.photo == photo }
  }

  claim every ticket: Ticket, wanted: Rendition {
    if @has(ticket, wanted) and wanted.photo == photo { stand_for(@pictures_of(result), wanted) }
  }

  var tickets = List<Ticket>()
  tree = @trees.get(photo) else return tickets
  for axis in 0..axes {
    invariant every ticket in tickets { tree.get(ticket) is not none }
    invariant every ticket: Ticket {
      every done in 0..axis {
        if tree.get(ticket) is some(point) { reach(tree, tickets, done, point[done]) }
      }
    }

    if tree.highest(axis) is some(ticket) { tickets.push_unique(ticket) }
  }

  prove every ticket: Ticket, wanted: Rendition {
    if @has(ticket, wanted) and wanted.photo == photo { stand_for(@pictures_of(tickets), wanted) }
  } by {
    prove tree.get(ticket) == point_of(wanted)
    highest_stand_for_all(self, tree, tickets, wanted)
  }

  tickets
}

// Returns the requests whose pictures can be made from `source`, and leaves them in the backlog. It
// edits only because a search puts the photo's tree in order.
pub fn Backlog.search(edit self, source: Rendition) -> List<Ticket> {
  claim terminates
  claim every ticket: Ticket, it: Rendition { @has(ticket, it) == (old self).has(ticket, it) }
  claim every ticket in result {
    any it: Rendition { @has(ticket, it) and suits(source, it) }
  }

  claim every ticket: Ticket, it: Rendition {
    if @has(ticket, it) and suits(source, it) { result.has(ticket) }
  }

  if not source.is_source() or source.width == 0 or source.height == 0 { return [] }

  prove every it: Rendition {
    if not is_empty(it) and not is_enlargement(it) and it.photo == source.photo {
      suits(source, it) == lies_below(point_of(it), point_of(source))
    }
  } by {
    suits_just_what_lies_below(source, it)
  }

  edit tree = @trees.get(source.photo) else return []
  tree.search_below(point_of(source))
}
