import random
import ./picture { Crop, cover }

const most = u32.max_value()

// The server may choose any numbers, so a Backlog mustn't set these aside as markers of its own.
const lowest_ticket = Ticket { visitor: 0, request: 0 }
const highest_ticket = Ticket { visitor: u64.max_value(), request: u64.max_value() }

// The numbers are few, so that many tie, and some are as large as can be.
fn any_picture(edit rng: random.Rng) -> Rendition {
  numbers: [u32; 5] = [1, 2, 3, most - 1, most]
  n = List.filled_by(6, _ => numbers[rng.below(5)])
  Rendition {
    photo: Photo { id: u64(rng.below(2)), width: most, height: most },
    crop: Crop { x: n[0] - 1, y: n[1] - 1, width: n[2], height: n[3] },
    width: min(n[2], n[4]),
    height: min(n[3], n[5]),
    watermark: if rng.chance(0.2) { :mark(1) } else { :unmarked },
  }
}

test "a Backlog finds the same requests as a search of them all" (seed: u64) {
  var rng = random.new(seed), backlog = Backlog.new(), kept = Map<Ticket, Rendition>()
  tickets = List.filled_by(1000, n => Ticket { visitor: u64(n), request: 1 })
  for ticket in tickets + [lowest_ticket, highest_ticket] {
    kept[ticket] = any_picture(edit rng)
    backlog.add(ticket, kept[ticket])
  }

  for ticket in tickets[..100] {
    backlog.remove(ticket, kept[ticket])
    kept.swap_remove(ticket)
  }

  for _ in 0..10 {
    source = any_picture(edit rng)
    expect backlog.search(source).sorted()
      == kept.filter((_, it) => source.can_make(it)).keys().sorted()
    outermost = backlog.outermost(source.photo).map(it => kept[it])
    expect outermost.all(it => it.photo == source.photo)
    expect outermost.all(it => source.can_make(it))
      == kept.all((_, it) => it.photo != source.photo or source.can_make(it))
  }
}

// The resolutions of these crops differ by as little as any can.
fn any_possible_picture(edit rng: random.Rng) -> Rendition {
  n = List.filled_by(6, _ => u32(rng.below(40)))
  crop = Crop { x: n[0], y: n[1], width: most - n[0] - n[2], height: most - n[1] - n[3] }
  photo = Photo { id: 1, width: most, height: most }
  (width, height) = (crop.width - 1 - n[4], crop.height / 2 - n[5])
  Rendition { photo, crop, width, height, watermark: :unmarked }
}

test "the outermost requests have the same cover as all of them, as they leave" (seed: u64) {
  var rng = random.new(seed), backlog = Backlog.new(), kept = Map<Ticket, Rendition>()
  for n in 0..100 {
    ticket = Ticket { visitor: u64(n), request: 1 }
    kept[ticket] = any_possible_picture(edit rng)
    backlog.add(ticket, kept[ticket])
  }

  photo = kept.value_at(0).photo
  while not kept.is_empty() {
    outermost = backlog.outermost(photo)
    expect cover(outermost.map(it => kept[it])) == cover(kept.values())

    ticket = outermost[rng.below(outermost.size)]
    source = kept[ticket]
    expect backlog.search(source).sorted()
      == kept.filter((_, it) => source.can_make(it)).keys().sorted()
    backlog.remove(ticket, source)
    kept.swap_remove(ticket)
  }

  expect backlog.outermost(photo) == []
}
