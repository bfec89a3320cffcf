import ./samples {
  ann, bo, cropped, cy, decode, derive, full, half, large, marked, medium, of_photo, preview, reply,
  small, whole,
}

fn Sharer.is_idle(self) -> Bool { @running_jobs() == 0 and @waiting_requests() == 0 }

test "identical requests share a job, and each gets a reply" {
  var sharer = Sharer.new()
  expect sharer.request(ann, large) == [decode(1, large)]
  expect sharer.request(bo, large) == []
  expect sharer.running_jobs() == 1 and sharer.waiting_requests() == 2
  expect sharer.finish(1, :rendered) == [reply(ann, :picture(1)), reply(bo, :picture(1))]
  expect sharer.is_idle()
}

test "requests for another photo or another watermark don't join" {
  other = each(of_photo(2, large), marked(large))
  var sharer = Sharer.new()
  _ = sharer.request(ann, large)
  _ = sharer.request(bo, other)
  expect sharer.finish(1, :rendered).count(it => it is :reply(_)) == 1
  expect sharer.waiting_requests() == 1
}

test "everyone hears of a failed job, and a later request tries again" {
  var sharer = Sharer.new()
  _ = sharer.request(ann, large)
  _ = sharer.request(bo, large)
  expect sharer.finish(1, :failed) == [reply(ann, :render_failed), reply(bo, :render_failed)]
  expect sharer.request(ann, large) == [decode(2, large)]
}

test "a job that's reported twice, or was never started, is ignored" {
  var sharer = Sharer.new()
  _ = sharer.request(ann, large)
  _ = sharer.finish(1, :rendered)
  _ = sharer.request(ann, large)
  expect sharer.finish(each(1, 0, -1, 3), each(Outcome.all)) == []
  expect sharer.finish(2, :rendered) == [reply(ann, :picture(2))]
}

test "a picture that can't exist is refused at once" {
  var sharer = Sharer.new()
  expect sharer.request(ann, whole(0, 0)) == [reply(ann, :refused(:no_pixels))]
  too_wide = cropped(0, 0, 6001, 4000, 60, 40)
  expect sharer.request(ann, too_wide) == [reply(ann, :refused(:crop_outside_photo))]
  expect sharer.is_idle()
}

test "a ticket can't be used again while its request waits" {
  var sharer = Sharer.new()
  _ = sharer.request(ann, large)
  expect sharer.request(ann, each(large, marked(large), whole(0, 0))) fails :ticket_in_use
  expect sharer.finish(1, :rendered) == [reply(ann, :picture(1))]
}

test "a shared job goes on when the visitor who started it leaves" {
  var sharer = Sharer.new()
  _ = sharer.request(ann, large)
  _ = sharer.request(bo, large)
  expect sharer.disconnect(ann.visitor) == []
  expect sharer.finish(1, :rendered) == [reply(bo, :picture(1))]
}

test "each of a visitor's jobs is canceled once, if nobody else needs it" {
  var sharer = Sharer.new()
  tiles = [0, 100, 200].map(x => cropped(u32(x), 0, 100, 100, 100, 100))
  for request, tile in [tiles[0], tiles[0], tiles[1], tiles[2]] {
    _ = sharer.request(Ticket { visitor: ann.visitor, request: u64(request) }, tile)
  }

  _ = sharer.request(bo, tiles[1])
  expect sharer.disconnect(ann.visitor) == [:cancel(1), :cancel(3)]
  expect sharer.disconnect(ann.visitor) == []
  expect sharer.disconnect(bo.visitor) == [:cancel(2)]
  expect sharer.is_idle()
}

test "a canceled job that ends anyway doesn't answer the next visitor with that number" {
  var sharer = Sharer.new()
  _ = sharer.request(ann, large)
  expect sharer.disconnect(ann.visitor) == [:cancel(1)]
  expect sharer.request(ann, large) == [decode(2, large)]
  expect sharer.finish(1, each(Outcome.all)) == []
  expect sharer.finish(2, :rendered) == [reply(ann, :picture(2))]
}

test "identical small pictures are made once, from a larger one that's underway" {
  var sharer = Sharer.new()
  _ = sharer.request(ann, large)
  expect sharer.request(bo, small) == [] and sharer.request(cy, small) == []
  expect sharer.finish(1, :rendered) == [reply(ann, :picture(1)), derive(2, small, 1, large)]
  expect sharer.finish(2, :rendered) == [reply(bo, :picture(2)), reply(cy, :picture(2))]
  expect sharer.is_idle()
}

test "a chained crop is told where it lies in its source" {
  var sharer = Sharer.new()
  _ = sharer.request(ann, large)
  _ = sharer.request(bo, cropped(1000, 2000, 1001, 500, 100, 50))
  expect sharer.finish(1, :rendered)[1] is :render(Render { source: :picture(cutout), .. })
    and cutout.region == Region { left: 500.0, top: 1000.0, right: 1000.5, bottom: 1250.0 }
}

test "a request joins its own picture's job before it chains onto an older one" {
  var sharer = Sharer.new()
  _ = sharer.request(ann, large)
  _ = sharer.request(bo, medium)
  _ = sharer.request(cy, small)
  _ = sharer.finish(1, :rendered)
  expect sharer.request(ann, small) == []
  expect sharer.finish(3, :rendered) == [reply(cy, :picture(3)), reply(ann, :picture(3))]
}

test "of two sources, the older is used" {
  var sharer = Sharer.new()
  _ = sharer.request(ann, medium)
  expect sharer.request(bo, large) == [decode(2, large)]
  _ = sharer.request(cy, small)
  expect sharer.finish(2, :rendered) == [reply(bo, :picture(2))]
  expect sharer.finish(1, :rendered) == [reply(ann, :picture(1)), derive(3, small, 1, medium)]
}

test "a source outlives its own requester while a picture is chained onto it" {
  var sharer = Sharer.new()
  _ = sharer.request(ann, large)
  _ = sharer.request(bo, small)
  expect sharer.disconnect(ann.visitor) == []
  if each(true, false) {
    expect sharer.finish(1, :rendered) == [derive(2, small, 1, large)]
  } else {
    expect sharer.disconnect(bo.visitor) == [:cancel(1)]
    expect sharer.request(cy, small) == [decode(2, small)]
  }
}

test "a chained picture that nobody wants any more is never started" {
  var sharer = Sharer.new()
  _ = sharer.request(ann, large)
  _ = sharer.request(bo, small)
  expect sharer.disconnect(bo.visitor) == []
  expect sharer.finish(1, :rendered) == [reply(ann, :picture(1))]
}

test "a picture whose source fails is made from the original" {
  var sharer = Sharer.new()
  _ = sharer.request(ann, large)
  _ = sharer.request(bo, small)
  expect sharer.finish(1, :failed) == [reply(ann, :render_failed), decode(2, small)]
  expect sharer.finish(2, :rendered) == [reply(bo, :picture(2))]
}

test "a gallery in which everything is marked decodes its original once" {
  var sharer = Sharer.new()
  expect sharer.request(ann, marked(large)) == [decode(1, large)]
  expect sharer.request(bo, marked(small, 8)) == []
  expect sharer.finish(1, :rendered)
    == [derive(2, marked(large), 1, large), derive(3, marked(small, 8), 1, large)]
  expect sharer.finish(2, :rendered) == [reply(ann, :picture(2))]
  expect sharer.finish(3, :rendered) == [reply(bo, :picture(3))]
}

test "the unmarked twin goes only to a request that needs no watermark" {
  var sharer = Sharer.new()
  _ = sharer.request(ann, marked(large))
  expect sharer.request(bo, large) == []
  expect sharer.finish(1, :rendered) == [derive(2, marked(large), 1, large), reply(bo, :picture(1))]
}

test "nothing is chained onto a marked picture, but an identical request joins it" {
  var sharer = Sharer.new()
  _ = sharer.request(ann, marked(large))
  _ = sharer.finish(1, :rendered)
  expect sharer.request(bo, each(small, marked(small))) == [decode(3, small)]
  expect sharer.request(cy, marked(large)) == []
  expect sharer.finish(2, :rendered) == [reply(ann, :picture(2)), reply(cy, :picture(2))]
}

test "if drawing the mark fails, the unmarked twin isn't sent in its place" {
  var sharer = Sharer.new()
  _ = sharer.request(ann, marked(large))
  _ = sharer.finish(1, :rendered)
  expect sharer.finish(2, :failed) == [reply(ann, :render_failed)]
}

test "a marked picture of a broken original fails after two jobs" {
  var sharer = Sharer.new()
  _ = sharer.request(ann, marked(large))
  expect sharer.finish(1, :failed) == [decode(2, marked(large))]
  expect sharer.finish(2, :failed) == [reply(ann, :render_failed)]
  expect sharer.is_idle()
}

test "a marked enlargement is made in one job, since its twin would be no source" {
  var sharer = Sharer.new()
  poster = marked(whole(12_000, 8000))
  expect sharer.request(ann, poster) == [decode(1, poster)]
}

const nearly_large = whole(2997, 1998)

// Only job 2 is running. It's deriving `nearly_large` for Ann.
fn deriving() -> Sharer {
  var sharer = Sharer.new()
  first = Ticket { ..ann, request: 0 }
  expect sharer.request(first, large) == [decode(1, large)]
  expect sharer.request(ann, nearly_large) == []
  expect sharer.finish(1, :rendered)
    == [reply(first, :picture(1)), derive(2, nearly_large, 1, large)]
  sharer
}

test "a derived picture is no source for another size" {
  var sharer = deriving()
  expect sharer.request(bo, preview) == [decode(3, preview)]
  expect sharer.finish(2, :rendered) == [reply(ann, :picture(2))]
  expect sharer.finish(3, :rendered) == [reply(bo, :picture(3))]
}

test "a derived picture is no source for another crop, even if nothing would be scaled" {
  var sharer = Sharer.new()
  quarter = cropped(0, 0, 3000, 2000, 3000, 2000)
  corner = cropped(0, 0, 1000, 1000, 1000, 1000)
  expect sharer.request(ann, full) == [decode(1, full)]
  expect sharer.request(bo, quarter) == []

  region = Region { left: 0.0, top: 0.0, right: 3000.0, bottom: 2000.0 }
  source = Source.picture(Cutout { job: Job { id: 1, rendition: full }, region })
  expect sharer.finish(1, :rendered)
    == [reply(ann, :picture(1)), :render(Render { job: Job { id: 2, rendition: quarter }, source })]
  expect sharer.request(cy, corner) == [decode(3, corner)]
}

test "a request for a derived job's very picture joins it" {
  var sharer = deriving()
  expect sharer.request(bo, nearly_large) == []
  expect sharer.finish(2, :rendered) == [reply(ann, :picture(2)), reply(bo, :picture(2))]
}

test "a marked picture waits for its derived twin, and keeps it running" {
  var sharer = deriving()
  wanted = marked(nearly_large, 5)
  expect sharer.request(bo, wanted) == []
  expect sharer.disconnect(ann.visitor) == []
  expect sharer.finish(2, :rendered) == [derive(3, wanted, 2, nearly_large)]
  expect sharer.finish(3, :rendered) == [reply(bo, :picture(3))]
}

test "a marked picture of another size starts a twin, which is a source" {
  var sharer = deriving()
  expect sharer.request(bo, marked(preview, 5)) == [decode(3, preview)]
  expect sharer.request(cy, small) == []
  expect sharer.disconnect(ann.visitor) == [:cancel(2)]
  expect sharer.finish(3, :rendered)
    == [derive(4, marked(preview, 5), 3, preview), derive(5, small, 3, preview)]
}

test "an older job that's derived is passed over for one that reads the original" {
  var sharer = deriving()
  larger = whole(4500, 3000)
  expect sharer.request(bo, larger) == [decode(3, larger)]
  expect sharer.request(cy, preview) == []
  expect sharer.finish(2, :rendered) == [reply(ann, :picture(2))]
  expect sharer.finish(3, :rendered) == [reply(bo, :picture(3)), derive(4, preview, 3, larger)]
}

test "a job that went back to the original is a source" {
  var sharer = Sharer.new()
  expect sharer.request(ann, large) == [decode(1, large)]
  expect sharer.request(bo, half) == []
  expect sharer.finish(1, :failed) == [reply(ann, :render_failed), decode(2, half)]
  expect sharer.request(cy, preview) == []
  expect sharer.finish(2, :rendered) == [reply(bo, :picture(2)), derive(3, preview, 2, half)]
}

test "a marked picture waits for its derived twin if that's older than a source" {
  var sharer = deriving()
  expect sharer.request(bo, large) == [decode(3, large)]
  expect sharer.request(cy, marked(nearly_large)) == []
  expect sharer.finish(3, :rendered) == [reply(bo, :picture(3))]
  expect sharer.finish(2, :rendered)
    == [reply(ann, :picture(2)), derive(4, marked(nearly_large), 2, nearly_large)]
}

test "a marked picture waits for a source that's older than its derived twin" {
  var sharer = Sharer.new()
  _ = sharer.request(ann, medium)
  _ = sharer.request(bo, large)
  _ = sharer.request(cy, small)
  expect sharer.finish(1, :rendered) == [reply(ann, :picture(1)), derive(3, small, 1, medium)]
  expect sharer.request(ann, marked(small)) == []
  expect sharer.finish(3, :rendered) == [reply(cy, :picture(3))]
  expect sharer.finish(2, :rendered) == [reply(bo, :picture(2)), derive(4, marked(small), 2, large)]
}

test "a marked picture whose derived twin fails is made from the original" {
  var sharer = deriving()
  expect sharer.request(bo, marked(nearly_large)) == []
  expect sharer.finish(2, :failed) == [reply(ann, :render_failed), decode(3, marked(nearly_large))]
  expect sharer.finish(3, :rendered) == [reply(bo, :picture(3))]
}

test "a marked enlargement doesn't wait for its twin" {
  var sharer = Sharer.new()
  poster = whole(12_000, 8000)
  _ = sharer.request(ann, poster)
  expect sharer.request(bo, marked(poster)) == [decode(2, marked(poster))]
}

// Counts the jobs on the way from the original to this one's picture.
fn jobs_behind(id: JobId, history: [Instruction]) -> Int {
  for instruction in history {
    if instruction is :render(Render { job, source: :picture(cutout) }) and job.id == id {
      return jobs_behind(cutout.job.id, history) + 1
    }
  }

  1
}

test "a visitor who keeps asking for a slightly smaller size doesn't blur another's picture" {
  var sharer = Sharer.new(), history = List<Instruction>()
  for n in 0..=100 {
    if n >= 2 { history += sharer.finish(n - 1, :rendered) }
    narrower = whole(u32(3000 - 3 * n), u32(2000 - 2 * n))
    history += sharer.request(Ticket { ..ann, request: u64(n) }, narrower)
  }

  history += sharer.request(bo, whole(2700, 1800))
  for job in [100, 101] { history += sharer.finish(job, :rendered) }
  expect history.has(reply(bo, :picture(101))) and sharer.is_idle()
  expect jobs_behind(101, history) <= 2
}
