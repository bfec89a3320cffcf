// Tests the limit on decodes, and the queue behind it.

import ../jobs { Job }
import ../picture { Photo, Region, Rendition }
import ../renditions { Cutout, Instruction, Outcome, Render, Sharer }
import ../samples { cropped, decode, derive, heron, marked, reply, whole }
import ../waiters { Ticket }

const large = whole(3000, 2000)
const half = whole(1500, 1000)
const preview = whole(600, 400)
const small = whole(300, 200)
const zoomed = cropped(0, 0, 100, 100, 200, 200)

fn visitor(number: u64, request: u64 = 1) -> Ticket { Ticket { visitor: number, request } }

fn of_photo(id: u64, picture: Rendition = preview) -> Rendition {
  Rendition { ..picture, photo: Photo { ..heron, id } }
}

// Makes a request that starts nothing.
fn wait(edit sharer: Sharer, ticket: Ticket, wanted: Rendition) {
  expect sharer.request(ticket, wanted) == []
}

// The limit is 1, and job 1 is decoding photo 9 for visitor 9.
fn busy() -> Sharer {
  var sharer = Sharer.with_limit(1)
  expect sharer.request(visitor(9), of_photo(9)) == [decode(1, of_photo(9))]
  sharer
}

const busy_reply = reply(visitor(9), :picture(1))

test "a photo's queued requests share a cover, and derived jobs need no room" {
  var sharer = busy()
  wait(edit sharer, visitor(1), preview)
  wait(edit sharer, visitor(2), of_photo(2))
  wait(edit sharer, visitor(3), marked(large, 5))
  wait(edit sharer, visitor(4), of_photo(9, small))
  expect (sharer.running_jobs(), sharer.waiting_requests(), sharer.queued_requests()) == (1, 5, 3)
  expect sharer.finish(1, :rendered)
    == [busy_reply, derive(2, of_photo(9, small), 1, of_photo(9)), decode(3, large)]
  expect sharer.finish(3, :rendered)
    == [derive(4, preview, 3, large), derive(5, marked(large, 5), 3, large), decode(6, of_photo(2))]
  expect sharer.running_jobs() == 4 and sharer.queued_requests() == 0
}

test "a cover may be a picture that nobody asked for" {
  var sharer = busy()
  (near, far) = (cropped(100, 200, 300, 300, 100, 100), cropped(600, 700, 500, 500, 100, 250))
  wait(edit sharer, visitor(1), near)
  wait(edit sharer, visitor(2), far)
  cover = Job { id: 2, rendition: cropped(100, 200, 1000, 1000, 334, 500) }
  expect sharer.finish(1, :rendered) == [busy_reply, decode(2, cover.rendition)]

  parts = [
    (Job { id: 3, rendition: near }, Region { left: 0.0, top: 0.0, right: 100.2, bottom: 150.0 }),
    (
      Job { id: 4, rendition: far },
      Region { left: 167.0, top: 250.0, right: 334.0, bottom: 500.0 },
    ),
  ]

  expect sharer.finish(2, :rendered) == parts.map(((job, region)) => {
    Instruction.render(Render { job, source: :picture(Cutout { job: cover, region }) })
  })
}

test "an enlargement is left out of the cover, and has its own turn" {
  var sharer = busy()
  (medium, enlargement) = (whole(1200, 800), each(zoomed, marked(zoomed)))
  wait(edit sharer, visitor(1), preview)
  wait(edit sharer, visitor(2), enlargement)
  wait(edit sharer, visitor(3), medium)
  expect sharer.finish(1, :rendered) == [busy_reply, decode(2, medium)]
  expect sharer.queued_requests() == 1
  expect sharer.finish(2, :rendered)
    == [derive(3, preview, 2, medium), reply(visitor(3), :picture(2)), decode(4, enlargement)]
}

test "a disconnect drops the visitor's queued requests before anyone gets a turn" {
  var sharer = busy()
  wait(edit sharer, visitor(9, 2), large)
  wait(edit sharer, visitor(1), of_photo(2))
  wait(edit sharer, visitor(2), preview)
  expect sharer.disconnect(9) == [:cancel(1), decode(2, of_photo(2))]
  expect sharer.finish(1, each(Outcome.all)) == []
  expect sharer.finish(2, :rendered) == [reply(visitor(1), :picture(2)), decode(3, preview)]
}

test "retries are queued by when they first arrived" {
  var sharer = Sharer.with_limit(1)
  signed = marked(preview, 5)
  expect sharer.request(visitor(1), large) == [decode(1, large)]
  wait(edit sharer, visitor(2), half)
  wait(edit sharer, visitor(3), of_photo(2))
  wait(edit sharer, visitor(4), signed)
  expect sharer.finish(1, :failed) == [reply(visitor(1), :render_failed), decode(2, half)]

  wait(edit sharer, visitor(5), signed)
  expect sharer.queued_requests() == 3
  expect sharer.finish(2, :rendered) == [reply(visitor(2), :picture(2)), decode(3, of_photo(2))]
  expect sharer.finish(3, :rendered) == [reply(visitor(3), :picture(3)), decode(4, signed)]
  expect sharer.finish(4, :rendered)
    == [reply(visitor(4), :picture(4)), reply(visitor(5), :picture(4))]
}

test "a cover that a derived job is already making gives way to the request's own picture" {
  var sharer = Sharer.with_limit(1)
  full = whole(6000, 4000)
  expect sharer.request(visitor(1), full) == [decode(1, full)]
  wait(edit sharer, visitor(2), large)
  expect sharer.finish(1, :rendered) == [reply(visitor(1), :picture(1)), derive(2, large, 1, full)]
  expect sharer.request(visitor(9), of_photo(9)) == [decode(3, of_photo(9))]

  left = cropped(0, 0, 3000, 4000, 1500, 2000)
  wait(edit sharer, visitor(3), each(left, marked(left)))
  wait(edit sharer, visitor(4), cropped(3000, 0, 3000, 4000, 1500, 2000))
  expect sharer.finish(3, :rendered) == [reply(visitor(9), :picture(3)), decode(4, left)]
  expect sharer.queued_requests() == 1
}

test "two canceled decodes make room for two turns" {
  var sharer = Sharer.with_limit(2)
  wider = of_photo(3, whole(900, 600))
  expect sharer.request(visitor(1), preview) == [decode(1, preview)]
  expect sharer.request(visitor(1, 2), of_photo(2)) == [decode(2, of_photo(2))]
  wait(edit sharer, visitor(2), of_photo(3))
  wait(edit sharer, visitor(3), wider)
  wait(edit sharer, visitor(4), of_photo(4))
  wait(edit sharer, visitor(5), of_photo(5))
  expect sharer.disconnect(1) == [:cancel(1), :cancel(2), decode(3, wider), decode(4, of_photo(4))]
  expect sharer.queued_requests() == 1
}
