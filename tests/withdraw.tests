// Tests withdrawing one request.

import ../renditions { Instruction, Outcome, Sharer }
import ../samples {
  busy, busy_reply, counts, cropped, decode, derive, deriving_a_cover, half, large, marked,
  of_photo, preview, reply, retrying, small, visitor, wait, whole,
}
import ../ticket { Ticket }

fn withdrawn(ticket: Ticket) -> Instruction { reply(ticket, :withdrawn) }

test "a withdrawn request's job is canceled, and doesn't answer the ticket's next request" {
  var sharer = Sharer.new()
  expect sharer.request(visitor(1), preview) == [decode(1, preview)]
  expect sharer.withdraw(visitor(1)) == [withdrawn(visitor(1)), :cancel(1)]
  expect counts(sharer) == (0, 0, 0)
  expect sharer.request(visitor(1), preview) == [decode(2, preview)]
  expect sharer.finish(1, each(Outcome.all)) == []
  expect sharer.finish(2, :rendered) == [reply(visitor(1), :picture(2))]
}

test "a withdrawn ticket that's used again goes to the back of the queue" {
  var sharer = busy()
  for n in [u64(1), 2, 3] { wait(edit sharer, visitor(1, n), of_photo(n)) }
  expect sharer.withdraw(visitor(1, 1)) == [withdrawn(visitor(1, 1))]
  expect sharer.queued_requests() == 2
  wait(edit sharer, visitor(1, 1), of_photo(1))
  expect sharer.finish(1, :rendered) == [busy_reply, decode(2, of_photo(2))]
  expect sharer.finish(2, :rendered) == [reply(visitor(1, 2), :picture(2)), decode(3, of_photo(3))]
  expect sharer.finish(3, :rendered) == [reply(visitor(1, 3), :picture(3)), decode(4, of_photo(1))]
  expect sharer.finish(4, :rendered) == [reply(visitor(1, 1), :picture(4))]
}

test "a withdrawal replies, then cancels, and then gives the queue its turn" {
  var sharer = Sharer.with_limit(1)
  wider = of_photo(2, whole(900, 600))
  expect sharer.request(visitor(1), preview) == [decode(1, preview)]
  wait(edit sharer, visitor(1, 2), of_photo(2))
  wait(edit sharer, visitor(2), wider)
  expect sharer.withdraw(visitor(1)) == [withdrawn(visitor(1)), :cancel(1), decode(2, wider)]
  expect counts(sharer) == (1, 2, 0)
  expect sharer.finish(2, :rendered)
    == [derive(3, of_photo(2), 2, wider), reply(visitor(2), :picture(2))]
}

test "a later cover takes no account of a withdrawn request, and nor does the queue's order" {
  var sharer = busy()
  wait(edit sharer, visitor(1), large)
  wait(edit sharer, visitor(2), of_photo(2))
  wait(edit sharer, visitor(3), preview)
  expect sharer.withdraw(visitor(1)) == [withdrawn(visitor(1))]
  expect sharer.finish(1, :rendered) == [busy_reply, decode(2, of_photo(2))]
  expect sharer.finish(2, :rendered) == [reply(visitor(2), :picture(2)), decode(3, preview)]
}

test "a withdrawal cancels a derived job, which makes no room" {
  var sharer = Sharer.with_limit(1)
  signed = marked(preview, 5)
  expect sharer.request(visitor(1), signed) == [decode(1, preview)]
  expect sharer.finish(1, :rendered) == [derive(2, signed, 1, preview)]
  expect sharer.request(visitor(9), of_photo(9)) == [decode(3, of_photo(9))]
  wait(edit sharer, visitor(2), of_photo(2))
  expect sharer.withdraw(visitor(1)) == [withdrawn(visitor(1)), :cancel(2)]
  expect counts(sharer) == (1, 2, 1)
}

test "withdrawing a ticket that was never used, was answered or was withdrawn does nothing" {
  var sharer = Sharer.with_limit(1)
  expect sharer.request(visitor(1), preview) == [decode(1, preview)]
  expect sharer.withdraw(visitor(1, 2)) == [] and sharer.withdraw(visitor(2)) == []
  expect sharer.finish(1, :rendered) == [reply(visitor(1), :picture(1))]
  expect sharer.withdraw(visitor(1)) == []
  expect sharer.request(visitor(1, 3), of_photo(2)) == [decode(2, of_photo(2))]
  expect sharer.withdraw(visitor(1, 3)) == [withdrawn(visitor(1, 3)), :cancel(2)]
  expect sharer.withdraw(visitor(1, 3)) == []
}

test "a request that was queued as a retry stays one when the first is withdrawn" {
  var sharer = Sharer.with_limit(1)
  expect sharer.request(visitor(1), large) == [decode(1, large)]
  wait(edit sharer, visitor(2), half)
  wait(edit sharer, visitor(3), preview)
  expect sharer.finish(1, :failed) == [reply(visitor(1), :render_failed), decode(2, half)]
  wait(edit sharer, visitor(4), preview)
  expect sharer.queued_requests() == 2
  expect sharer.withdraw(visitor(3)) == [withdrawn(visitor(3))]
  expect sharer.queued_requests() == 1
  expect sharer.finish(2, :rendered) == [reply(visitor(2), :picture(2)), decode(3, preview)]
}

test "a picture is shared as usual once its retries have all been withdrawn" {
  var sharer = retrying()
  expect sharer.withdraw(visitor(3)) == [withdrawn(visitor(3))]
  wait(edit sharer, visitor(4), half)
  wait(edit sharer, visitor(5), large)
  expect sharer.finish(2, :rendered) == [reply(visitor(2), :picture(2)), decode(3, large)]
  expect sharer.queued_requests() == 0
}

test "a job goes on while another request waits for it, even one of the same visitor's" {
  var sharer = Sharer.with_limit(each(0, 1))
  (other, wanted) = (each(visitor(2), visitor(1, 2)), each(large, small, marked(large)))
  expect sharer.request(visitor(1), large) == [decode(1, large)]
  wait(edit sharer, other, wanted)
  expect sharer.withdraw(visitor(1)) == [withdrawn(visitor(1))]
  expect sharer.finish(1, :rendered)
    == [if wanted == large { reply(other, :picture(1)) } else { derive(2, wanted, 1, large) }]
}

test "a shared cover keeps its room until the last of its requests is withdrawn" {
  var sharer = busy()
  wait(edit sharer, visitor(1), whole(600, 200))
  wait(edit sharer, visitor(2), whole(300, 400))
  wait(edit sharer, visitor(3), of_photo(2))
  expect sharer.finish(1, :rendered) == [busy_reply, decode(2, preview)]
  expect sharer.withdraw(visitor(1)) == [withdrawn(visitor(1))]
  expect sharer.withdraw(visitor(2)) == [withdrawn(visitor(2)), :cancel(2), decode(3, of_photo(2))]
}

test "a withdrawn request isn't retried when its source fails, or dropped again by a disconnect" {
  var sharer = Sharer.with_limit(each(0, 1))
  expect sharer.request(visitor(1), large) == [decode(1, large)]
  wait(edit sharer, visitor(2), small)
  expect sharer.withdraw(visitor(2)) == [withdrawn(visitor(2))]
  expect sharer.disconnect(2) == []
  expect sharer.finish(1, :failed) == [reply(visitor(1), :render_failed)]
}

test "tiles are decoded alone until a withdrawal leaves a cover that no derived job is making" {
  var sharer = deriving_a_cover()
  corners: [(u32, u32); 4] = [(3000, 2000), (0, 0), (5968, 3968), (32, 32)]
  tiles = corners.map(((x, y)) => cropped(x, y, 32, 32, 16, 16))
  for n, tile in tiles { wait(edit sharer, visitor(1, u64(n)), tile) }
  expect sharer.finish(3, :rendered) == [reply(visitor(9), :picture(3)), decode(4, tiles[0])]
  expect sharer.withdraw(visitor(1, 0))
    == [withdrawn(visitor(1, 0)), :cancel(4), decode(5, tiles[1])]

  cover = cropped(32, 32, 5968, 3968, 2984, 1984)
  expect sharer.withdraw(visitor(1, 1)) == [withdrawn(visitor(1, 1)), :cancel(5), decode(6, cover)]
  expect counts(sharer) == (2, 3, 0)
}

test "a cover keeps its size when its largest request is withdrawn, and serves a later one" {
  var sharer = busy()
  wait(edit sharer, visitor(1), preview)
  wait(edit sharer, visitor(2), large)
  expect sharer.finish(1, :rendered) == [busy_reply, decode(2, large)]
  expect sharer.withdraw(visitor(2)) == [withdrawn(visitor(2))]
  wait(edit sharer, visitor(3), half)
  expect sharer.queued_requests() == 0
  expect sharer.finish(2, :rendered) == [derive(3, preview, 2, large), derive(4, half, 2, large)]
}

test "a picture with both flaws is refused for having no pixels, and leaves its ticket free" {
  var sharer = busy()
  expect sharer.request(visitor(1), cropped(0, 0, 6001, 4000, 0, 400))
    == [reply(visitor(1), :refused(:no_pixels))]
  expect sharer.withdraw(visitor(1)) == []
  wait(edit sharer, visitor(1), preview)
  expect sharer.queued_requests() == 1
}
