// Keeps the queued requests that any source could serve, and finds those that a given one can.
//
// Each retry's decode is such a source, so going through all of a photo's requests for each would
// take quadratic time. They're sorted by their sizes and then by their crop's corner, which puts
// the tiles or sizes that a source can't make in long runs that a search can skip.

import sorted { Entry, Iter, SortedMap }
import ./picture { Crop, Photo, Rendition, Watermark, suits }
import ./waiters { Ticket }

// A crop's width and height, the picture's width and height, and the crop's x and y.
type Geometry = (u32, u32, u32, u32, u32, u32)

data Slot { photo: Photo, geometry: Geometry, ticket: Ticket }

Slot is Ordered

const most = u32.max_value()
const first_ticket = Ticket { visitor: 0, request: 0 }
const last_ticket = Ticket { visitor: u64.max_value(), request: u64.max_value() }

// A skip costs about as much as this many comparisons, and gains nothing if every crop's size
// differs.
const misses_per_skip = 32

pub type Backlog { slots: SortedMap<Slot, Watermark> = SortedMap.new() }
  claim @slots.is_valid()

pub spec fn Backlog.has(self, ticket: Ticket, wanted: Rendition) -> Bool {
  opaque
  @slots.get(slot_for(ticket, wanted)) == wanted.watermark
}

pub fn Backlog.new() -> Backlog {
  claim every ticket: Ticket, wanted: Rendition { not result.has(ticket, wanted) }

  Backlog {}
}

pub fn Backlog.add(edit self, ticket: Ticket, wanted: Rendition) {
  proved require every it: Rendition { not @has(ticket, it) }
  claim every other: Ticket, it: Rendition {
    @has(other, it) == ((old self).has(other, it) or (other == ticket and it == wanted))
  }

  _ = @slots.put(slot_for(ticket, wanted), wanted.watermark)
}

pub fn Backlog.remove(edit self, ticket: Ticket, wanted: Rendition) {
  proved require @has(ticket, wanted)
  claim every other: Ticket, it: Rendition {
    @has(other, it) == ((old self).has(other, it) and not (other == ticket and it == wanted))
  }

  _ = @slots.remove(slot_for(ticket, wanted))
}

// Returns the picture that each of the photo's requests wants.
pub fn Backlog.pictures_of(self, photo: Photo) -> List<Rendition> {
  claim every it in result {
    it.photo == photo and any ticket: Ticket { @has(ticket, it) }
  }

  claim every ticket: Ticket, it: Rendition {
    if @has(ticket, it) and it.photo == photo { result.has(it) }
  }

  var pictures = List<Rendition>()
  for entry in @entries_of(photo) { pictures.push(picture_in(entry)) }
  pictures
}

// Returns the requests whose pictures can be made from `source`.
pub fn Backlog.served_by(self, source: Rendition) -> List<Ticket> {
  claim terminates
  claim every ticket in result {
    any it: Rendition { @has(ticket, it) and suits(source, it) }
  }

  claim every ticket: Ticket, it: Rendition {
    if @has(ticket, it) and suits(source, it) { result.has(ticket) }
  }

  var tickets = List<Ticket>(), rest = @entries_of(source.photo), misses = 0
  while rest.next() is some(entry) {
    decreases rest.entries().size
    invariant rest.is_valid() and not rest.is_reversed()
    invariant every it in rest.entries() {
      it.key.photo == source.photo and @has(it.key.ticket, picture_in(it))
    }

    invariant every ticket: Ticket, it: Rendition {
      if @has(ticket, it) and suits(source, it) {
        tickets.has(ticket) or rest.entries().has(entry_for(ticket, it))
      }
    }

    if source.can_make(picture_in(entry)) {
      tickets.push(entry.key.ticket)
    } else if misses < misses_per_skip {
      misses += 1
    } else {
      geometry = last_miss(source, entry.key.geometry)
      end = Slot { photo: source.photo, geometry, ticket: last_ticket }
      prove sorted.entries_above(rest.entries(), end).size <= rest.entries().size
      rest = rest.greater_than(end)
      misses = 0
    }
  }

  tickets
}

fn Backlog.entries_of(self, photo: Photo) -> Iter<Slot, Watermark> {
  claim result.is_valid() and not result.is_reversed()
  claim every it in result.entries() {
    it.key.photo == photo and @has(it.key.ticket, picture_in(it))
  }

  claim every ticket: Ticket, it: Rendition {
    if @has(ticket, it) and it.photo == photo { result.entries().has(entry_for(ticket, it)) }
  }

  @slots.iter()
    .at_least(Slot { photo, geometry: (0, 0, 0, 0, 0, 0), ticket: first_ticket })
    .at_most(Slot { photo, geometry: (most, most, most, most, most, most), ticket: last_ticket })
}

// Given a geometry that `source` can't make, returns the end of a run of such geometries.
fn last_miss(source: Rendition, missed: Geometry) -> Geometry {
  (across, down, width, height, x, y) = missed
  has = source.crop
  if not source.is_source() or across > has.width {
    (most, most, most, most, most, most)
  } else if down > has.height {
    (across, most, most, most, most, most)
  } else if u64(width) * has.width > u64(source.width) * across {
    (across, down, most, most, most, most)
  } else if u64(height) * has.height > u64(source.height) * down {
    (across, down, width, most, most, most)
  } else if x < has.x {
    (across, down, width, height, has.x - 1, most)
  } else if x - has.x > has.width - across {
    (across, down, width, height, most, most)
  } else if y < has.y {
    (across, down, width, height, x, has.y - 1)
  } else {
    (across, down, width, height, x, most)
  }
}

fn slot_for(ticket: Ticket, wanted: Rendition) -> Slot {
  crop = wanted.crop
  geometry = (crop.width, crop.height, wanted.width, wanted.height, crop.x, crop.y)
  Slot { photo: wanted.photo, geometry, ticket }
}

spec fn entry_for(ticket: Ticket, wanted: Rendition) -> Entry<Slot, Watermark> {
  Entry { key: slot_for(ticket, wanted), value: wanted.watermark }
}

fn picture_in(entry: Entry<Slot, Watermark>) -> Rendition {
  (across, down, width, height, x, y) = entry.key.geometry
  crop = Crop { x, y, width: across, height: down }
  Rendition { photo: entry.key.photo, crop, width, height, watermark: entry.value }
}
