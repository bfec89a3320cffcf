// Pictures and instructions that several files of tests use.

import ./jobs { Job, JobId }
import ./picture { Crop, Photo, Region, Rendition }
import ./renditions { Answer, Cutout, Instruction, Render, Reply }
import ./waiters { Ticket }

pub const heron = Photo { id: 1, width: 6000, height: 4000 }

// An unmarked crop of the heron.
pub fn cropped(x: u32, y: u32, across: u32, down: u32, width: u32, height: u32) -> Rendition {
  crop = Crop { x, y, width: across, height: down }
  Rendition { photo: heron, crop, width, height, watermark: :unmarked }
}

// The whole heron, unmarked.
pub fn whole(width: u32, height: u32) -> Rendition { cropped(0, 0, 6000, 4000, width, height) }

pub fn marked(rendition: Rendition, mark: u64 = 7) -> Rendition {
  Rendition { ..rendition, watermark: :mark(mark) }
}

pub fn decode(id: JobId, rendition: Rendition) -> Instruction {
  :render(Render { job: Job { id, rendition }, source: :original })
}

// The instruction to make a picture from the whole of a finished one.
pub fn derive(id: JobId, rendition: Rendition, source_id: JobId, source: Rendition) -> Instruction {
  region = Region { left: 0.0, top: 0.0, right: F64(source.width), bottom: F64(source.height) }
  cutout = Cutout { job: Job { id: source_id, rendition: source }, region }
  :render(Render { job: Job { id, rendition }, source: :picture(cutout) })
}

pub fn reply(ticket: Ticket, answer: Answer) -> Instruction { :reply(Reply { ticket, answer }) }
