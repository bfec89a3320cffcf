// The lemmas that show that a picture's point says just which sources suit it.

part of backlog

proof fn resolutions_keep_their_order(a: u32, b: u32, c: u32, d: u32) {
  require 0 < a <= b, 0 < c <= d

  claim (resolution(a, b) <= resolution(c, d)) == (a * d <= c * b)

  (k, l) = (resolution(a, b), resolution(c, d))
  prove k * b * d < a * d * (1 << 64) <= (k + 1) * b * d
  prove l * b * d < c * b * (1 << 64) <= (l + 1) * b * d
  prove if k <= l { k * b * d <= l * b * d } else { (l + 1) * b * d <= k * b * d }
}

proof fn suits_just_what_lies_below(source: Rendition, wanted: Rendition) {
  require not is_empty(source) and not is_enlargement(source),
    not is_empty(wanted) and not is_enlargement(wanted)
  require source.photo == wanted.photo, source.watermark is :unmarked

  claim suits(source, wanted) == lies_below(needs_of(wanted), needs_of(source))

  resolutions_keep_their_order(wanted.width, wanted.crop.width, source.width, source.crop.width)
  resolutions_keep_their_order(wanted.height, wanted.crop.height, source.height, source.crop.height)
}

spec fn reach(tree: PointTree, tickets: [Ticket], axis: Axis, height: u64) -> Bool {
  height == 0 or any top in tickets { tree.get(top) is some(peak) and height <= peak[axis] }
}

proof fn highest_stand_for_all(
  backlog: Backlog,
  tree: PointTree,
  tickets: [Ticket],
  wanted: Rendition,
) {
  require not is_empty(wanted) and not is_enlargement(wanted)
  require every ticket in tickets {
    backlog.pictures.get(ticket) is some(it)
      and it.photo == wanted.photo
      and tree.get(ticket) == needs_of(it)
  }

  require every axis in 0..axes { reach(tree, tickets, axis, needs_of(wanted)[axis]) }

  claim stand_for(backlog.pictures_of(tickets), wanted)

  // A crop's width is never 0, so that axis has a highest ticket.
  prove needs_of(wanted)[6] > 0
  prove every source: Rendition {
    if every ticket in tickets {
      backlog.pictures.get(ticket) is some(it) and suits(source, it)
    } {
      suits(source, wanted)
    }
  } by {
    prove backlog.pictures.get(tickets[0]) is some(it)
      and suits(source, it)
      and not is_empty(it)
      and not is_enlargement(it)
    prove every it: Rendition {
      if not is_empty(it) and not is_enlargement(it) and suits(source, it) {
        lies_below(needs_of(it), needs_of(source))
      }
    } by {
      suits_just_what_lies_below(source, it)
    }

    // On each axis, one of the tickets is between the wanted picture and the source.
    prove lies_below(needs_of(wanted), needs_of(source))
    suits_just_what_lies_below(source, wanted)
  }
}
