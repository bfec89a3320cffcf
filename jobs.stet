// Keeps the jobs that are running, and finds the one that a request should wait for.

import ./multimap { MultiMap }
import ./picture { Photo, Rendition, suits }

// A Sharer never gives two jobs the same id.
pub type JobId = Int

pub data Job { id: JobId, rendition: Rendition }

pub type Jobs {
  pub readonly running: Map<JobId, Rendition> = Map(),
  pub readonly next_id: JobId = 1,
  by_rendition: Map<Rendition, JobId> = Map(),
  sources_by_photo: MultiMap<Photo, Job> = MultiMap.new(),
}
  claim every id, _ in @running { id < @next_id }

  // **Rule 5.** A rendition has one entry, so no two running jobs make the same picture.
  claim every id: JobId, rendition: Rendition {
    (@by_rendition.get(rendition) == id) == (@running.get(id) == rendition)
  }

  claim every photo: Photo, job: Job {
    @sources_by_photo.has(photo, job)
      == (@running.get(job.id) == job.rendition
        and job.rendition.photo == photo
        and job.rendition.is_source())
  }

pub fn Jobs.new() -> Jobs { Jobs {} }

// Returns the job that makes exactly this picture.
pub fn Jobs.making(self, wanted: Rendition) -> JobId? {
  claim every id: JobId { (result == id) == (@running.get(id) == wanted) }

  @by_rendition.get(wanted)
}

// Returns the oldest job that `wanted` can be made from. The oldest is likely to finish first, and
// since later jobs never change that choice, identical requests always wait for the same job.
pub fn Jobs.source_for(self, wanted: Rendition) -> JobId? {
  claim if result is some(id) { @running.has(id) and suits(@running[id], wanted) }
  claim every id, source in @running {
    if suits(source, wanted) { result is some(chosen) and chosen <= id }
  }

  prove every id, rendition in @running {
    if suits(rendition, wanted) { @sources_by_photo.has(wanted.photo, Job { id, rendition }) }
  }

  var oldest: JobId? = none
  sources = try @sources_by_photo.get(wanted.photo)
  for source in sources {
    invariant every job: Job {
      if @sources_by_photo.has(wanted.photo, job)
          and not _rest.has(job)
          and suits(job.rendition, wanted) {
        oldest is some(id) and id <= job.id
      }
    }

    if oldest is some(id) and id < source.id { continue }
    if source.rendition.can_make(wanted) { oldest = source.id }
  }

  oldest
}

pub fn Jobs.start(edit self, rendition: Rendition) -> Job {
  proved require every _, other in @running { other != rendition }
  claim result == Job { id: old @next_id, rendition } and @next_id == old @next_id + 1
  claim @running.get(result.id) == rendition
  claim every other: JobId {
    other == result.id or @running.get(other) == (old @running).get(other)
  }

  job = Job { id: @next_id, rendition }
  @next_id = @next_id.checked_add(1) else out_of_ids()
  @running[job.id] = rendition
  @by_rendition[rendition] = job.id
  if rendition.is_source() { @sources_by_photo.add(rendition.photo, job) }
  job
}

// At a million jobs a second, this takes 290,000 years.
pub fn out_of_ids() -> never { panic("every job id has been used") }

pub fn Jobs.remove(edit self, id: JobId) {
  proved require @running.has(id)
  claim not @running.has(id) and @next_id == old @next_id
  claim every other: JobId {
    other == id or @running.get(other) == (old @running).get(other)
  }

  rendition = @running.swap_remove(id) else panic("only a running job is removed")
  @by_rendition.swap_remove(rendition)
  @sources_by_photo.remove(rendition.photo, Job { id, rendition })
}
