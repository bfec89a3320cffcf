// Tests the limit on decodes, and the queue behind it.

import ../jobs { Job }
import ../picture { Photo, Region, Rendition }
import ../renditions { Cutout, Instruction, Outcome, Render, Sharer }
import ../samples {
  busy, busy_reply, counts, cropped, decode, derive, deriving_a_cover, full, half, heron, large,
  marked, medium, of_photo, preview, reply, retrying, small, visitor, wait, whole,
}

const zoomed = cropped(0, 0, 100, 100, 200, 200)

test "a photo's queued requests share a cover, and derived jobs need no room" {
  var sharer = busy()
  wait(edit sharer, visitor(1), preview)
  wait(edit sharer, visitor(2), of_photo(2))
  wait(edit sharer, visitor(3), marked(large, 5))
  wait(edit sharer, visitor(4), of_photo(9, small))
  expect (sharer.running_jobs(), sharer.waiting_requests(), sharer.queued_requests()) == (1, 5, 3)
  expect sharer.finish(1, :rendered)
    == [busy_reply, derive(2, of_photo(9, small), 1, of_photo(9)), decode(3, large)]
  expect sharer.finish(3, :rendered)
    == [derive(4, preview, 3, large), derive(5, marked(large, 5), 3, large), decode(6, of_photo(2))]
  expect sharer.running_jobs() == 4 and sharer.queued_requests() == 0
}

test "a cover may be a picture that nobody asked for" {
  var sharer = busy()
  (near, far) = (cropped(100, 200, 300, 300, 100, 100), cropped(600, 700, 500, 500, 100, 250))
  wait(edit sharer, visitor(1), near)
  wait(edit sharer, visitor(2), far)
  cover = Job { id: 2, rendition: cropped(100, 200, 1000, 1000, 334, 500) }
  expect sharer.finish(1, :rendered) == [busy_reply, decode(2, cover.rendition)]

  parts = [
    (Job { id: 3, rendition: near }, Region { left: 0.0, top: 0.0, right: 100.2, bottom: 150.0 }),
    (
      Job { id: 4, rendition: far },
      Region { left: 167.0, top: 250.0, right: 334.0, bottom: 500.0 },
    ),
  ]

  expect sharer.finish(2, :rendered) == parts.map(((job, region)) => {
    Instruction.render(Render { job, source: :picture(Cutout { job: cover, region }) })
  })
}

test "an enlargement is left out of the cover, and has its own turn" {
  var sharer = busy()
  enlargement = each(zoomed, marked(zoomed))
  wait(edit sharer, visitor(1), preview)
  wait(edit sharer, visitor(2), enlargement)
  wait(edit sharer, visitor(3), medium)
  expect sharer.finish(1, :rendered) == [busy_reply, decode(2, medium)]
  expect sharer.queued_requests() == 1
  expect sharer.finish(2, :rendered)
    == [derive(3, preview, 2, medium), reply(visitor(3), :picture(2)), decode(4, enlargement)]
}

test "an enlargement isn't derived from the full-size photo, but identical ones share a decode" {
  var sharer = Sharer.with_limit(1)
  expect sharer.request(visitor(1), full) == [decode(1, full)]
  wait(edit sharer, visitor(2), zoomed)
  wait(edit sharer, visitor(3), of_photo(2))
  wait(edit sharer, visitor(4), zoomed)
  expect sharer.queued_requests() == 3
  expect sharer.finish(1, :rendered) == [reply(visitor(1), :picture(1)), decode(2, zoomed)]
  expect sharer.queued_requests() == 1
  expect sharer.finish(2, :rendered)
    == [reply(visitor(2), :picture(2)), reply(visitor(4), :picture(2)), decode(3, of_photo(2))]
}

test "a picture that's enlarged in just one direction is left out of the cover" {
  var sharer = busy()
  stretched = each(whole(6001, 100), whole(100, 4001))
  wait(edit sharer, visitor(1), preview)
  wait(edit sharer, visitor(2), stretched)
  expect sharer.finish(1, :rendered) == [busy_reply, decode(2, preview)]
  expect sharer.queued_requests() == 1
  expect sharer.finish(2, :rendered) == [reply(visitor(1), :picture(2)), decode(3, stretched)]
}

test "photos with the same id but different sizes don't share a cover" {
  var sharer = busy()
  other = Rendition { ..preview, photo: Photo { ..heron, height: 4001 } }
  wait(edit sharer, visitor(1), large)
  wait(edit sharer, visitor(2), other)
  expect sharer.finish(1, :rendered) == [busy_reply, decode(2, large)]
  expect sharer.queued_requests() == 1
  expect sharer.finish(2, :rendered) == [reply(visitor(1), :picture(2)), decode(3, other)]
}

test "a disconnect drops the visitor's queued requests before anyone gets a turn" {
  var sharer = busy()
  wait(edit sharer, visitor(9, 2), large)
  wait(edit sharer, visitor(1), of_photo(2))
  wait(edit sharer, visitor(2), preview)
  expect sharer.disconnect(9) == [:cancel(1), decode(2, of_photo(2))]
  expect sharer.finish(1, each(Outcome.all)) == []
  expect sharer.finish(2, :rendered) == [reply(visitor(1), :picture(2)), decode(3, preview)]
}

test "retries are queued by when they first arrived" {
  var sharer = Sharer.with_limit(1)
  signed = marked(preview, 5)
  expect sharer.request(visitor(1), large) == [decode(1, large)]
  wait(edit sharer, visitor(2), half)
  wait(edit sharer, visitor(3), of_photo(2))
  wait(edit sharer, visitor(4), signed)
  expect sharer.finish(1, :failed) == [reply(visitor(1), :render_failed), decode(2, half)]

  wait(edit sharer, visitor(5), signed)
  expect sharer.queued_requests() == 3
  expect sharer.finish(2, :rendered) == [reply(visitor(2), :picture(2)), decode(3, of_photo(2))]
  expect sharer.finish(3, :rendered) == [reply(visitor(3), :picture(3)), decode(4, signed)]
  expect sharer.finish(4, :rendered)
    == [reply(visitor(4), :picture(4)), reply(visitor(5), :picture(4))]
}

test "a marked picture whose derived twin fails is queued as a retry, since that makes no room" {
  var sharer = Sharer.with_limit(1)
  signed = marked(preview, 5)
  expect sharer.request(visitor(1), large) == [decode(1, large)]
  wait(edit sharer, visitor(2), preview)
  expect sharer.finish(1, :rendered)
    == [reply(visitor(1), :picture(1)), derive(2, preview, 1, large)]
  expect sharer.request(visitor(9), of_photo(9)) == [decode(3, of_photo(9))]
  wait(edit sharer, visitor(3), signed)
  wait(edit sharer, visitor(4), of_photo(2))
  expect sharer.queued_requests() == 1

  expect sharer.finish(2, :failed) == [reply(visitor(2), :render_failed)]
  expect counts(sharer) == (1, 3, 2)
  expect sharer.finish(3, :rendered) == [reply(visitor(9), :picture(3)), decode(4, signed)]
  expect sharer.queued_requests() == 1
}

test "a cover that a derived job is already making gives way to the request's own picture" {
  var sharer = deriving_a_cover()
  left = cropped(0, 0, 3000, 4000, 1500, 2000)
  wait(edit sharer, visitor(3), each(left, marked(left)))
  wait(edit sharer, visitor(4), cropped(3000, 0, 3000, 4000, 1500, 2000))
  expect sharer.finish(3, :rendered) == [reply(visitor(9), :picture(3)), decode(4, left)]
  expect sharer.queued_requests() == 1
}

test "two canceled decodes make room for two turns" {
  var sharer = Sharer.with_limit(2)
  wider = of_photo(3, whole(900, 600))
  expect sharer.request(visitor(1), preview) == [decode(1, preview)]
  expect sharer.request(visitor(1, 2), of_photo(2)) == [decode(2, of_photo(2))]
  wait(edit sharer, visitor(2), of_photo(3))
  wait(edit sharer, visitor(3), wider)
  wait(edit sharer, visitor(4), of_photo(4))
  wait(edit sharer, visitor(5), of_photo(5))
  expect sharer.disconnect(1) == [:cancel(1), :cancel(2), decode(3, wider), decode(4, of_photo(4))]
  expect sharer.queued_requests() == 1
}

test "a queued request holds its ticket, and a refusal doesn't queue" {
  var sharer = busy()
  wait(edit sharer, visitor(1), preview)
  expect sharer.request(visitor(1), each(preview, of_photo(9), whole(0, 0))) fails :ticket_in_use
  expect sharer.request(visitor(2), whole(0, 0)) == [reply(visitor(2), :refused(:no_pixels))]
  expect sharer.queued_requests() == 1
}

test "a later request shares a cover, which is canceled when nobody needs it" {
  var sharer = busy()
  wait(edit sharer, visitor(1), whole(600, 200))
  wait(edit sharer, visitor(2), whole(300, 400))
  expect sharer.finish(1, :rendered) == [busy_reply, decode(2, preview)]
  wait(edit sharer, visitor(3), small)
  expect sharer.queued_requests() == 0
  expect sharer.disconnect(1) == [] and sharer.disconnect(2) == []
  expect sharer.disconnect(3) == [:cancel(2)]
}

test "nobody fails because a cover did, and its retries aren't covered again" {
  var sharer = busy()
  (wide, tall) = (whole(600, 200), marked(whole(300, 400)))
  wait(edit sharer, visitor(1), wide)
  wait(edit sharer, visitor(2), tall)
  expect sharer.finish(1, :rendered) == [busy_reply, decode(2, preview)]
  expect sharer.finish(2, :failed) == [decode(3, wide)]
  expect sharer.finish(3, :failed) == [reply(visitor(1), :render_failed), decode(4, tall)]
}

test "a request doesn't inherit the place of an identical one that has left" {
  var sharer = busy()
  wait(edit sharer, visitor(1), preview)
  wait(edit sharer, visitor(2), of_photo(2))
  wait(edit sharer, visitor(3), preview)
  expect sharer.disconnect(1) == []
  expect sharer.finish(1, :rendered) == [busy_reply, decode(2, of_photo(2))]
}

test "a retry's decode comes last under a limit, and keeps its place among the replies with none" {
  limit: u32 = each(0, 1, u32.max_value())
  var sharer = Sharer.with_limit(limit)
  expect sharer.request(visitor(1), marked(large)) == [decode(1, large)]
  wait(edit sharer, visitor(2), large)
  (retry, failure) = (decode(2, marked(large)), reply(visitor(2), :render_failed))
  expect sharer.finish(1, :failed) == if limit == 0 { [retry, failure] } else { [failure, retry] }
}

test "a retry's decode takes along the queued requests that it can serve" {
  var sharer = retrying()
  wait(edit sharer, visitor(4), large)
  wait(edit sharer, visitor(5), small)
  expect sharer.finish(2, :rendered) == [reply(visitor(2), :picture(2)), decode(3, half)]
  expect sharer.finish(3, :rendered)
    == [reply(visitor(3), :picture(3)), derive(4, small, 3, half), decode(5, large)]
}

test "a request that was queued as a retry stays one when the first has left" {
  var sharer = retrying()
  wait(edit sharer, visitor(4), large)
  wait(edit sharer, visitor(5), half)
  expect sharer.disconnect(3) == []
  expect sharer.finish(2, :rendered) == [reply(visitor(2), :picture(2)), decode(3, large)]
  expect sharer.finish(3, :rendered) == [reply(visitor(4), :picture(3)), decode(4, half)]
}

test "a picture is shared as usual once its retries have all left" {
  var sharer = retrying()
  expect sharer.disconnect(3) == []
  wait(edit sharer, visitor(4), half)
  wait(edit sharer, visitor(5), large)
  expect sharer.finish(2, :rendered) == [reply(visitor(2), :picture(2)), decode(3, large)]
  expect sharer.queued_requests() == 0
}

test "a cover that is a retry's very picture serves it" {
  var sharer = retrying()
  wait(edit sharer, visitor(4), marked(half))
  wait(edit sharer, visitor(5), half)
  expect sharer.disconnect(3) == []
  expect sharer.finish(2, :rendered) == [reply(visitor(2), :picture(2)), decode(3, half)]
  expect sharer.finish(3, :rendered)
    == [derive(4, marked(half), 3, half), reply(visitor(5), :picture(3))]
}

// Makes all the requests, and then renders each job in the order that it was started.
fn decodes_for(pictures: [Rendition], limit: u32) -> Int {
  var sharer = Sharer.with_limit(limit), history = List<Instruction>(), next_job = 1
  for n, picture in pictures { history += sharer.request(visitor(u64(n)), picture) }
  while sharer.running_jobs() > 0 {
    history += sharer.finish(next_job, :rendered)
    next_job += 1
  }

  expect history.count(it => it is :reply(_)) == pictures.size
  history.count(it => it is :render(Render { source: :original, .. }))
}

test "a limit of four saves most of a gallery's decodes, and a viewer's" {
  sizes = [small, preview, half, large]
  gallery = List.filled_by(160, n => of_photo(u64(n % 40), sizes[n / 40]))
  expect decodes_for(gallery, 0) == 160 and decodes_for(gallery, 4) == 44

  tiles = List.filled_by(48, n => cropped(u32(n % 8 * 512), u32(n / 8 * 512), 512, 512, 256, 256))
  expect decodes_for(tiles, 0) == 48 and decodes_for(tiles, 4) == 5
}
