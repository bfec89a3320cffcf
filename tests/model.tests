// Runs random traffic through a Sharer and through a slow model, which calls none of its code.

import random
import ../jobs { Job, JobId }
import ../picture { Crop, Photo, Region, Rendition, Watermark }
import ../renditions { Answer, Instruction, Outcome, Sharer }
import ../waiters { Ticket }

data Pending { ticket: Ticket, wanted: Rendition, awaits: Rendition }

// The model learns each job's id from the instruction that starts it.
type Model { running: List<Job> = [], pending: List<Pending> = [], used_ids: List<JobId> = [] }

// An instruction without a new job's id, which the spec leaves open, and without its region, which
// is rounded and so is compared by itself.
type Expected = decode(Rendition) | derive(Rendition, Job) | cancel(JobId) | reply(Ticket, Answer)

fn pixels(crop: Crop) -> List<(u32, u32)> {
  var all = List<(u32, u32)>()
  for x in crop.x..crop.x + crop.width {
    for y in crop.y..crop.y + crop.height { all.push((x, y)) }
  }

  all
}

fn zoom(size: u32, span: u32) -> F64 { F64(size) / F64(span) }

fn suits(source: Rendition, wanted: Rendition) -> Bool {
  covered = pixels(source.crop)
  source.photo == wanted.photo
    and source.watermark == :unmarked
    and pixels(wanted.crop).all(pixel => covered.has(pixel))
    and zoom(wanted.width, wanted.crop.width) <= zoom(source.width, source.crop.width) <= 1.0
    and zoom(wanted.height, wanted.crop.height) <= zoom(source.height, source.crop.height) <= 1.0
}

// The model rounds at other steps than the code does, so the last few bits may differ.
fn expect_region(actual: Region, source: Rendition, crop: Crop) {
  across = zoom(source.width, source.crop.width)
  down = zoom(source.height, source.crop.height)
  edges = [
    (actual.left, (F64(crop.x) - F64(source.crop.x)) * across),
    (actual.top, (F64(crop.y) - F64(source.crop.y)) * down),
    (actual.right, (F64(crop.x) + F64(crop.width) - F64(source.crop.x)) * across),
    (actual.bottom, (F64(crop.y) + F64(crop.height) - F64(source.crop.y)) * down),
  ]

  for (edge, expected) in edges { expect (edge - expected).abs() <= expected * 1e-15 }
}

fn Model.request(edit self, ticket: Ticket, wanted: Rendition) -> List<Expected> {
  if wanted.width == 0 { return [:reply(ticket, :refused(:no_pixels))] }
  if pixels(wanted.crop).any(((x, y)) => x >= wanted.photo.width or y >= wanted.photo.height) {
    return [:reply(ticket, :refused(:crop_outside_photo))]
  }

  underway = @running.map(job => job.rendition)
  options = underway.filter(it => it == wanted) + underway.filter(it => suits(it, wanted))
  twin = Rendition { ..wanted, watermark: :unmarked }
  awaits = options.first() else if suits(twin, wanted) { twin } else { wanted }
  @pending.push(Pending { ticket, wanted, awaits })
  if options.is_empty() { [:decode(awaits)] } else { [] }
}

fn Model.disconnect(edit self, visitor: u64) -> List<Expected> {
  @pending.retain(it => it.ticket.visitor != visitor)
  unneeded = @running.filter(job => not @pending.any(it => it.awaits == job.rendition))
  @running.retain(job => not unneeded.has(job))
  unneeded.map(job => Expected.cancel(job.id))
}

fn Model.finish(edit self, id: JobId, outcome: Outcome) -> List<Expected> {
  made = @running.remove(@running.find_where(job => job.id == id) else return []).rendition
  answer: Answer = if outcome == :rendered { :picture(id) } else { :render_failed }
  var expected =
    @pending.filter(it => it.wanted == made).map(it => Expected.reply(it.ticket, answer))
  @pending.retain(it => it.wanted != made)

  for edit it in @pending {
    if it.awaits != made { continue }
    it.awaits = it.wanted
    expected.push_unique(
      if outcome == :rendered {
        :derive(it.wanted, Job { id, rendition: made })
      } else {
        :decode(it.wanted)
      }
    )
  }

  expected
}

// Expects the same instructions in any order, and notes the jobs that they start.
fn Model.compare(edit self, actual: [Instruction], expected: [Expected]) {
  seen = actual.map(instruction => match instruction {
    :render(render) => match render.source {
      :original => Expected.decode(render.job.rendition)
      :picture(cutout) => Expected.derive(render.job.rendition, cutout.job)
    }
    :cancel(id) => Expected.cancel(id)
    :reply(reply) => Expected.reply(reply.ticket, reply.answer)
  })

  expect seen.size == expected.size and Set.of(seen) == Set.of(expected)
  for instruction in actual {
    :render(render) = instruction else continue
    expect not @used_ids.has(render.job.id)
    expect not @running.any(job => job.rendition == render.job.rendition)
    if render.source is :picture(cutout) {
      expect_region(cutout.region, cutout.job.rendition, render.job.rendition.crop)
    }

    @used_ids.push(render.job.id)
    @running.push(render.job)
  }
}

// Photos are 4 pixels square, so that crops often contain each other.
fn random_rendition(edit rng: random.Rng) -> Rendition {
  (x, y) = (rng.below(4) / 3, rng.below(4) / 3)
  crop = Crop {
    x: u32(x),
    y: u32(y),
    width: u32(4 - rng.below(3)),
    height: u32(4 - y - rng.below(2)),
  }

  watermarks: [Watermark; 4] = [:unmarked, :unmarked, :mark(0), :mark(1)]
  Rendition {
    photo: Photo { id: u64(rng.below(5) / 4), width: 4, height: 4 },
    crop,
    width: u32(rng.below(5)),
    height: u32(1 + rng.below(4)),
    watermark: watermarks[rng.below(4)],
  }
}

test "a Sharer agrees with the model, and ends with nobody waiting" (seed: u64) {
  var rng = random.new(seed), sharer = Sharer.new(), model = Model {}
  gallery = List.filled_by(2 + rng.below(20), _ => random_rendition(edit rng))

  for _ in 0..150 {
    ticket = Ticket { visitor: u64(rng.below(5)), request: u64(rng.below(6)) }
    match rng.below(10) {
      0 => model.compare(sharer.disconnect(ticket.visitor), model.disconnect(ticket.visitor))
      1 | 2 | 3 => {
        // Some of these jobs have already ended, or were never started.
        ids = model.running.map(job => job.id) + [rng.below(model.used_ids.size + 3)]
        id = ids[rng.below(ids.size)]
        outcome: Outcome = if rng.below(4) == 0 { :failed } else { :rendered }
        model.compare(sharer.finish(id, outcome), model.finish(id, outcome))
      }
      else => {
        wanted = gallery[rng.below(gallery.size)]
        if model.pending.any(it => it.ticket == ticket) {
          expect sharer.request(ticket, wanted) fails :ticket_in_use
        } else {
          model.compare(sharer.request(ticket, wanted), model.request(ticket, wanted))
        }
      }
    }

    expect sharer.waiting_requests() == model.pending.size
    expect sharer.running_jobs() == model.running.size
  }

  // Nobody waits for more than two jobs.
  for _ in 0..2 {
    for id in model.running.map(job => job.id) {
      model.compare(sharer.finish(id, :failed), model.finish(id, :failed))
    }
  }

  expect sharer.waiting_requests() == 0 and sharer.running_jobs() == 0
}
