// Runs random traffic through a Sharer and through a slow model, which calls none of its code.

import random
import ../jobs { Job, JobId }
import ../picture { Crop, Flaw, Region, Rendition }
import ../renditions { Answer, Instruction, Outcome, Render, Reply, Sharer }
import ../ticket { Ticket }
import ./galleries { Gallery }

// A request that awaits nothing is queued.
data Pending { ticket: Ticket, wanted: Rendition, awaits: Rendition?, is_retry: Bool = false }

// The model learns each job's id from the instruction that starts it.
type Model {
  limit: u32,
  running: List<Job> = [],
  pending: List<Pending> = [],  // These are in the order that they arrived.
  used_ids: List<JobId> = [],
  history: List<Instruction> = [],
  rarities: List<Rarity> = [],
}

// What the queue seldom does, so that a test can check that random traffic gets there.
type Rarity =
  | unasked_cover
  | cover_is_derived
  | retry_despite_a_source
  | retry_serves_another
  | withdrawal_makes_room
  | withdrawal_from_a_shared_job
  | withdrawal_of_a_followed_retry

// An instruction without a new job's id, which the spec leaves open, and without its region, which
// is rounded and so is compared by itself.
type Expected = decode(Rendition) | derive(Rendition, Job) | cancel(JobId) | reply(Ticket, Answer)

// The first and last pixels of a crop. A rectangle that has those has all the rest.
fn corners(crop: Crop) -> [(Int, Int); 2] {
  (x, y) = (Int(crop.x), Int(crop.y))
  [(x, y), (x + crop.width - 1, y + crop.height - 1)]
}

fn covers(outer: Crop, inner: Crop) -> Bool {
  corners(inner).all(((x, y)) => 0 <= x - outer.x < outer.width and 0 <= y - outer.y < outer.height)
}

// How many whole pixels are left for `part` of the original, once `span` is scaled to `size`.
fn pixels_for(part: u32, size: u32, span: u32) -> i128 { i128(part) * size / span }

fn suits(source: Rendition, wanted: Rendition) -> Bool {
  (has, needs) = (source.crop, wanted.crop)
  source.photo == wanted.photo
    and source.watermark == :unmarked
    and covers(has, needs)
    and zoom(source.width, has.width) <= 1.0
    and zoom(source.height, has.height) <= 1.0
    and pixels_for(needs.width, source.width, has.width) >= wanted.width
    and pixels_for(needs.height, source.height, has.height) >= wanted.height
}

fn zoom(size: u32, span: u32) -> F64 { F64(size) / F64(span) }

// The model rounds at other steps than the code does, so the last few bits may differ.
fn expect_region(actual: Region, source: Rendition, crop: Crop) {
  across = zoom(source.width, source.crop.width)
  down = zoom(source.height, source.crop.height)
  edges = [
    (actual.left, (F64(crop.x) - F64(source.crop.x)) * across),
    (actual.top, (F64(crop.y) - F64(source.crop.y)) * down),
    (actual.right, (F64(crop.x) + F64(crop.width) - F64(source.crop.x)) * across),
    (actual.bottom, (F64(crop.y) + F64(crop.height) - F64(source.crop.y)) * down),
  ]

  for (edge, expected) in edges { expect (edge - expected).abs() <= expected * 1e-15 }
}

fn unmarked(picture: Rendition) -> Rendition { Rendition { ..picture, watermark: :unmarked } }

fn is_enlargement(picture: Rendition) -> Bool { not suits(unmarked(picture), picture) }

fn cover_of(pictures: [Rendition]) -> Rendition {
  points = pictures.flat_map(it => copy corners(it.crop)[..])
  (xs, ys) = (points.map(it => it.0).sorted(), points.map(it => it.1).sorted())
  (across, down) = (u32(xs[xs.size - 1] - xs[0] + 1), u32(ys[ys.size - 1] - ys[0] + 1))
  Rendition {
    photo: pictures[0].photo,
    crop: Crop { x: u32(xs[0]), y: u32(ys[0]), width: across, height: down },
    width: least(size => pictures.all(it => pixels_for(it.crop.width, size, across) >= it.width)),
    height: least(size => pictures.all(it => pixels_for(it.crop.height, size, down) >= it.height)),
    watermark: :unmarked,
  }
}

// Searches for the smallest size that's enough, where the code works it out.
fn least(is_enough: fn(u32) -> Bool) -> u32 {
  var low = 0, high = 0xffff_ffff
  while low < high {
    middle = (low + high) / 2
    if is_enough(u32(middle)) { high = middle } else { low = middle + 1 }
  }

  u32(low)
}

fn Model.is_decode(self, job: Job) -> Bool {
  @history.has(:render(Render { job, source: :original }))
}

fn Model.has_room(self) -> Bool {
  @limit == 0 or @running.count(job => @is_decode(job)) < @limit
}

fn Model.queue(self) -> List<Pending> { @pending.filter(it => it.awaits is none) }

// Any suitable job that reads the original will do. A derived one can only have a mark drawn on it.
fn Model.is_source(self, job: Job, wanted: Rendition) -> Bool {
  made = job.rendition
  is_same_size = (made.crop, made.width, made.height) == (wanted.crop, wanted.width, wanted.height)
  suits(made, wanted) and (@is_decode(job) or (is_same_size and wanted.watermark != :unmarked))
}

fn Model.request(edit self, ticket: Ticket, wanted: Rendition) -> List<Expected> {
  if [wanted.width, wanted.height, wanted.crop.width, wanted.crop.height].has(0) {
    return [:reply(ticket, :refused(:no_pixels))]
  }

  photo = Crop { x: 0, y: 0, width: wanted.photo.width, height: wanted.photo.height }
  if not covers(photo, wanted.crop) { return [:reply(ticket, :refused(:crop_outside_photo))] }

  options = @running.filter(job => job.rendition == wanted)
    + @running.filter(job => @is_source(job, wanted))
  is_retry = @queue().any(it => it.is_retry and it.wanted == wanted)
  if is_retry or (options.is_empty() and not @has_room()) {
    if not options.is_empty() { @rarities.push(:retry_despite_a_source) }
    @pending.push(Pending { ticket, wanted, awaits: none, is_retry })
    return []
  }

  awaits = options.first()?.rendition
    else if is_enlargement(wanted) { wanted } else { unmarked(wanted) }
  @pending.push(Pending { ticket, wanted, awaits })
  if options.is_empty() { [:decode(awaits)] } else { [] }
}

fn Model.disconnect(edit self, visitor: u64) -> List<Expected> {
  @pending.retain(it => it.ticket.visitor != visitor)
  @cancel_unneeded_jobs()
}

fn Model.withdraw(edit self, ticket: Ticket) -> List<Expected> {
  gone = @pending.remove(@pending.find_where(it => it.ticket == ticket) else return [])
  cancels = @cancel_unneeded_jobs()
  if @has_room() and not @queue().is_empty() { @rarities.push(:withdrawal_makes_room) }
  if gone.awaits is not none and cancels.is_empty() {
    @rarities.push(:withdrawal_from_a_shared_job)
  }

  if @queue().any(it => it.is_retry and it.wanted == gone.wanted) {
    @rarities.push(:withdrawal_of_a_followed_retry)
  }

  [Expected.reply(ticket, :withdrawn)] + cancels
}

fn Model.cancel_unneeded_jobs(edit self) -> List<Expected> {
  unneeded = @running.filter(job => not @pending.any(it => it.awaits == job.rendition))
  @running.retain(job => not unneeded.has(job))
  unneeded.map(job => Expected.cancel(job.id))
}

fn Model.finish(edit self, id: JobId, outcome: Outcome) -> List<Expected> {
  made = @running.remove(@running.find_where(job => job.id == id) else return []).rendition
  answer: Answer = if outcome == :rendered { :picture(id) } else { :render_failed }
  var expected =
    @pending.filter(it => it.wanted == made).map(it => Expected.reply(it.ticket, answer))
  @pending.retain(it => it.wanted != made)

  for edit it in @pending {
    if it.awaits != made { continue }
    it.is_retry = outcome == :failed
    if it.is_retry and @limit > 0 {
      it.awaits = none
      continue
    }

    it.awaits = it.wanted
    expected.push_unique(
      if outcome == :rendered {
        :derive(it.wanted, Job { id, rendition: made })
      } else {
        :decode(it.wanted)
      }
    )
  }

  expected
}

// Gives the first in the queue its turn, if there's room, and returns what's decoded for it.
fn Model.next_turn(edit self) -> Rendition? {
  if not @has_room() { return none }

  queue = @queue()
  first = try queue.first()
  var made = first.wanted
  if not first.is_retry and not is_enlargement(made) {
    covered = queue
      .filter(
        it => it.wanted.photo == made.photo and not it.is_retry and not is_enlargement(it.wanted)
      )
      .map(it => it.wanted)
    cover = cover_of(covered)
    is_derived = @running.any(job => job.rendition == cover and not @is_decode(job))
    made = if is_derived { unmarked(made) } else { cover }
    if is_derived { @rarities.push(:cover_is_derived) }
    if covered.all(it => it.crop != made.crop) { @rarities.push(:unasked_cover) }
  }

  for edit it in @pending {
    if it.awaits is none and (it.wanted == made or (not it.is_retry and suits(made, it.wanted))) {
      it.awaits = made
      if first.is_retry and not it.is_retry { @rarities.push(:retry_serves_another) }
    }
  }

  made
}

// Expects these instructions first, and then just the decodes of the turns that are due, in order.
fn Model.compare(edit self, actual: [Instruction], expected: [Expected]) {
  @compare_in_any_order(actual.first_items(expected.size), expected)
  for instruction in actual[expected.size..] {
    made = @next_turn() else panic("nobody's turn has come")
    @compare_in_any_order([instruction], [:decode(made)])
  }

  missed_turn = @next_turn()
  expect missed_turn is none
  expect @limit == 0 or @running.count(job => @is_decode(job)) <= @limit
}

// Expects the same instructions, and notes the jobs that they start.
fn Model.compare_in_any_order(edit self, actual: [Instruction], expected: [Expected]) {
  seen = actual.map(instruction => match instruction {
    :render(render) => match render.source {
      :original => Expected.decode(render.job.rendition)
      :picture(cutout) => Expected.derive(render.job.rendition, cutout.job)
    }
    :cancel(id) => Expected.cancel(id)
    :reply(reply) => Expected.reply(reply.ticket, reply.answer)
  })

  expect seen.size == expected.size and Set.of(seen) == Set.of(expected)
  @history.extend(actual)
  for instruction in actual {
    :render(render) = instruction else continue
    expect not @used_ids.has(render.job.id)
    expect not @running.any(job => job.rendition == render.job.rendition)
    if render.source is :picture(cutout) {
      expect_region(cutout.region, cutout.job.rendition, render.job.rendition.crop)
    }

    @used_ids.push(render.job.id)
    @running.push(render.job)
  }
}

// Follows a job's picture back to the original. It goes by the instructions, and not by any rule.
fn times_scaled(id: JobId, history: [Instruction]) -> Int {
  :render(render) = history.first_where(it => it is :render(r) and r.job.id == id) else {
    panic("a picture comes from a job that was started")
  }

  :picture(cutout) = render.source else return 1
  (source, made) = (cutout.job.rendition, render.job.rendition)
  all = Region { left: 0.0, top: 0.0, right: F64(source.width), bottom: F64(source.height) }
  is_copy = cutout.region == all and made.width == source.width and made.height == source.height
  times_scaled(cutout.job.id, history) + if is_copy { 0 } else { 1 }
}

// Expects the same instructions for each call, and nobody waiting at the end. Returns the model.
fn run_traffic(seed: u64, kind: Gallery, limit: u32, withdraws: Bool = false) -> Model {
  var rng = random.new(seed), sharer = Sharer.with_limit(limit), model = Model { limit }
  gallery = kind.pictures(edit rng)

  for _ in 0..150 {
    ticket = Ticket { visitor: u64(rng.below(5)), request: u64(rng.below(6)) }
    match rng.below(if withdraws { 12 } else { 10 }) {
      0 => model.compare(sharer.disconnect(ticket.visitor), model.disconnect(ticket.visitor))
      1 | 2 | 3 => {
        // Some of these jobs have already ended, or were never started.
        ids = model.running.map(job => job.id) + [rng.below(model.used_ids.size + 3)]
        id = ids[rng.below(ids.size)]
        outcome: Outcome = if rng.below(4) == 0 { :failed } else { :rendered }
        model.compare(sharer.finish(id, outcome), model.finish(id, outcome))
      }
      10 | 11 => {
        // The last of these may not be waiting.
        tickets = model.pending.map(it => it.ticket) + [ticket]
        chosen = tickets[rng.below(tickets.size)]
        instructions = sharer.withdraw(chosen)
        expect instructions.is_empty() or instructions[0] is :reply(_)
        model.compare(instructions, model.withdraw(chosen))
      }
      else => {
        wanted = gallery[rng.below(gallery.size)]
        if model.pending.any(it => it.ticket == ticket) {
          expect sharer.request(ticket, wanted) fails :ticket_in_use
        } else {
          model.compare(sharer.request(ticket, wanted), model.request(ticket, wanted))
        }
      }
    }

    expect sharer.waiting_requests() == model.pending.size
    expect sharer.queued_requests() == model.queue().size
    expect sharer.running_jobs() == model.running.size
  }

  // Nobody waits for more than two jobs.
  var jobs_ended = Map<Ticket, Int>()
  while model.running.first() is some(job) {
    for it in model.pending.filter(it => it.awaits == job.rendition) {
      jobs_ended.increment(it.ticket)
    }

    model.compare(sharer.finish(job.id, :failed), model.finish(job.id, :failed))
    expect model.pending.all(it => (jobs_ended.get(it.ticket) else 0) < 2)
  }

  expect sharer.waiting_requests() == 0 and sharer.running_jobs() == 0
  model
}

test "a Sharer agrees with the model, and ends with nobody waiting" (seed: u64) {
  _ = run_traffic(seed, each(Gallery.all), each(0, 1, 3), withdraws: each(false, true))
}

test "no picture that's sent has been scaled more than twice" (seed: u64) {
  history = run_traffic(seed, each(Gallery.all), each(0, 2), withdraws: each(false, true)).history
  for instruction in history {
    if instruction is :reply(Reply { answer: :picture(id), .. }) {
      expect times_scaled(id, history) <= 2
    }
  }
}

// A generator that stopped making these would leave the tests above passing, but about less.
test "varied traffic has every kind of empty picture, and derives from huge and odd crops" {
  var rng = random.new(1)
  pictures = List.filled_by(100, _ => Gallery.varied.pictures(edit rng)).flat_map(it => it)
  for zero_at in 0..4 {
    expect pictures.any(it => {
      sizes = [it.width, it.height, it.crop.width, it.crop.height]
      sizes[zero_at] == 0 and sizes.count(size => size == 0) == 1
    })
  }

  history =
    List.filled_by(20, seed => run_traffic(u64(seed), :varied, 0)).flat_map(it => it.history)
  cutouts = history.filter_map(it => match it {
    :render(Render { source: :picture(cutout), .. }) => cutout
    else => none
  })

  expect cutouts.any(it => it.job.rendition.crop.x > 0 and it.region.left != it.region.left.floor())
  expect cutouts.any(it => it.job.rendition.crop.y > 0 and it.region.top != it.region.top.floor())
  expect cutouts.any(it => it.region.right > 4e9) and cutouts.any(it => it.region.bottom > 4e9)

  // A mark is drawn on a picture that was itself derived.
  expect cutouts.any(it => not history.has(:render(Render { job: it.job, source: :original })))
  for flaw in Flaw.all {
    expect history.any(it => it is :reply(reply) and reply.answer == :refused(flaw))
  }
}

test "traffic under a limit reaches the queue's rare cases" {
  models = List.filled_by(200, seed => run_traffic(u64(seed), :tiled, 1))
    + List.filled_by(50, seed => run_traffic(u64(seed), :tiled, 1, withdraws: true))
  for rarity in Rarity.all { expect models.any(it => it.rarities.has(rarity)) }
}
