// The tickets, pictures, instructions and sharers that several files of tests use.

import ./jobs { Job, JobId }
import ./picture { Crop, Photo, Region, Rendition }
import ./renditions { Answer, Cutout, Instruction, Render, Reply, Sharer }
import ./ticket { Ticket }

pub fn visitor(number: u64, request: u64 = 1) -> Ticket { Ticket { visitor: number, request } }

pub const ann = visitor(1)
pub const bo = visitor(2)
pub const cy = visitor(3)

pub const heron = Photo { id: 1, width: 6000, height: 4000 }

// An unmarked crop of the heron.
pub fn cropped(x: u32, y: u32, across: u32, down: u32, width: u32, height: u32) -> Rendition {
  crop = Crop { x, y, width: across, height: down }
  Rendition { photo: heron, crop, width, height, watermark: :unmarked }
}

// The whole heron, unmarked.
pub fn whole(width: u32, height: u32) -> Rendition { cropped(0, 0, 6000, 4000, width, height) }

pub const full = whole(6000, 4000)
pub const large = whole(3000, 2000)
pub const half = whole(1500, 1000)
pub const medium = whole(1200, 800)
pub const preview = whole(600, 400)
pub const small = whole(300, 200)

pub fn of_photo(id: u64, picture: Rendition = preview) -> Rendition {
  Rendition { ..picture, photo: Photo { ..heron, id } }
}

pub fn marked(rendition: Rendition, mark: u64 = 7) -> Rendition {
  Rendition { ..rendition, watermark: :mark(mark) }
}

pub fn decode(id: JobId, rendition: Rendition) -> Instruction {
  :render(Render { job: Job { id, rendition }, source: :original })
}

// The instruction to make a picture from the whole of a finished one.
pub fn derive(id: JobId, rendition: Rendition, source_id: JobId, source: Rendition) -> Instruction {
  region = Region { left: 0.0, top: 0.0, right: F64(source.width), bottom: F64(source.height) }
  cutout = Cutout { job: Job { id: source_id, rendition: source }, region }
  :render(Render { job: Job { id, rendition }, source: :picture(cutout) })
}

pub fn reply(ticket: Ticket, answer: Answer) -> Instruction { :reply(Reply { ticket, answer }) }

// Returns how many jobs run, how many requests wait, and how many of those are queued.
pub fn counts(sharer: Sharer) -> (Int, Int, Int) {
  (sharer.running_jobs(), sharer.waiting_requests(), sharer.queued_requests())
}

// Makes a request that starts nothing.
pub fn wait(edit sharer: Sharer, ticket: Ticket, wanted: Rendition) {
  expect sharer.request(ticket, wanted) == []
}

// The limit is 1, and job 1 is decoding photo 9 for visitor 9.
pub fn busy() -> Sharer {
  var sharer = Sharer.with_limit(1)
  expect sharer.request(visitor(9), of_photo(9)) == [decode(1, of_photo(9))]
  sharer
}

pub const busy_reply = reply(visitor(9), :picture(1))

// The limit is 1, and job 2 is decoding photo 2. Visitor 3's retry for `half` is queued.
pub fn retrying() -> Sharer {
  var sharer = Sharer.with_limit(1)
  expect sharer.request(visitor(1), large) == [decode(1, large)]
  wait(edit sharer, visitor(2), of_photo(2))
  wait(edit sharer, visitor(3), half)
  expect sharer.finish(1, :failed) == [reply(visitor(1), :render_failed), decode(2, of_photo(2))]
  sharer
}

// The limit is 1, and job 3 is decoding photo 9 for visitor 9. Job 2 is deriving `large`, which is
// the cover of any crops at half their size that reach all of the heron's edges.
pub fn deriving_a_cover() -> Sharer {
  var sharer = Sharer.with_limit(1)
  expect sharer.request(visitor(1), full) == [decode(1, full)]
  wait(edit sharer, visitor(2), large)
  expect sharer.finish(1, :rendered) == [reply(visitor(1), :picture(1)), derive(2, large, 1, full)]
  expect sharer.request(visitor(9), of_photo(9)) == [decode(3, of_photo(9))]
  sharer
}
