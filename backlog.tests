import random
import ./picture { Crop }

const most = u32.max_value()
const first_ticket = Ticket { visitor: 0, request: 0 }
const last_ticket = Ticket { visitor: u64.max_value(), request: u64.max_value() }

// The numbers are few, so that many tie, and some are as large as can be.
fn any_picture(edit rng: random.Rng) -> Rendition {
  numbers: [u32; 5] = [1, 2, 3, most - 1, most]
  n = List.filled_by(6, _ => numbers[rng.below(5)])
  Rendition {
    photo: Photo { id: u64(rng.below(2)), width: most, height: most },
    crop: Crop { x: n[0] - 1, y: n[1] - 1, width: n[2], height: n[3] },
    width: min(n[2], n[4]),
    height: min(n[3], n[5]),
    watermark: if rng.chance(0.2) { :mark(1) } else { :unmarked },
  }
}

test "a Backlog finds the same requests as a search of them all" (seed: u64) {
  var rng = random.new(seed), backlog = Backlog.new(), kept = Map<Ticket, Rendition>()
  tickets = List.filled_by(1000, n => Ticket { visitor: u64(n), request: 1 })
  for ticket in tickets + [first_ticket, last_ticket] {
    kept[ticket] = any_picture(edit rng)
    backlog.add(ticket, kept[ticket])
  }

  for ticket in tickets[..100] {
    backlog.remove(ticket, kept[ticket])
    kept.swap_remove(ticket)
  }

  for _ in 0..10 {
    source = any_picture(edit rng)
    expect backlog.served_by(source).sorted()
      == kept.filter((_, it) => source.can_make(it)).keys().sorted()
    expect backlog.requests_for(source.photo).sorted()
      == kept.filter((_, it) => it.photo == source.photo).keys().sorted()
  }
}
