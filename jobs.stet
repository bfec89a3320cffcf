// Keeps the jobs that are running, and finds the one that a request should wait for.

import ./multimap { MultiMap }
import ./picture { Photo, Rendition }

// A Sharer never gives two jobs the same id.
pub type JobId = Int

pub data Job { id: JobId, rendition: Rendition }

pub type Jobs {
  pub readonly running: Map<JobId, Rendition> = Map(),
  pub readonly next_id: JobId = 1,
  by_rendition: Map<Rendition, JobId> = Map(),
  sources_by_photo: MultiMap<Photo, Job> = MultiMap.new(),
}

pub fn Jobs.new() -> Jobs { Jobs {} }

// Returns the job that makes exactly this picture.
pub fn Jobs.making(self, wanted: Rendition) -> JobId? { @by_rendition.get(wanted) }

// Returns the oldest job that `wanted` can be made from. The oldest is likely to finish first, and
// since later jobs never change that choice, identical requests always wait for the same job.
pub fn Jobs.source_for(self, wanted: Rendition) -> JobId? {
  var oldest: JobId? = none
  for source in try @sources_by_photo.get(wanted.photo) {
    if oldest is some(id) and id < source.id { continue }
    if source.rendition.can_make(wanted) { oldest = source.id }
  }

  oldest
}

pub fn Jobs.start(edit self, rendition: Rendition) -> Job {
  job = Job { id: @next_id, rendition }
  @next_id += 1
  @running[job.id] = rendition
  @by_rendition[rendition] = job.id
  if rendition.is_source() { @sources_by_photo.add(rendition.photo, job) }
  job
}

pub fn Jobs.remove(edit self, id: JobId) {
  rendition = @running.swap_remove(id) else panic("only a running job is removed")
  @by_rendition.swap_remove(rendition)
  @sources_by_photo.remove(rendition.photo, Job { id, rendition })
}
