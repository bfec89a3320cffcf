// Keeps the jobs that are running, and finds the one that a request should wait for.

import ./multimap { MultiMap }
import ./picture { Photo, Rendition, lacks_only_the_mark, suits }

// A Sharer never gives two jobs the same id.
pub type JobId = Int

pub data Job { id: JobId, rendition: Rendition }

// What a job makes, and whether that's from the original or from another job's picture.
pub data Work { rendition: Rendition, reads_original: Bool }

// **Rules 1 and 6.** Each scaling loses detail, so a derived picture is never scaled again.
pub spec fn feeds(source: Work, wanted: Rendition) -> Bool {
  suits(source.rendition, wanted)
    and (source.reads_original or lacks_only_the_mark(source.rendition, wanted))
}

pub type Jobs {
  pub readonly running: Map<JobId, Work> = Map(),
  pub readonly next_id: JobId = 1,
  pub readonly decodes: Int = 0,  // How many of the running jobs read an original.
  by_rendition: Map<Rendition, JobId> = Map(),
  sources_by_photo: MultiMap<Photo, Job> = MultiMap.new(),
}
  claim every id, _ in @running { id < @next_id }
  claim @decodes == @running.values().count(work => work.reads_original)

  // **Rule 5.** A rendition has one entry, so no two running jobs make the same picture.
  claim every id: JobId, rendition: Rendition {
    (@by_rendition.get(rendition) == id) == (@running.get(id)?.rendition == rendition)
  }

  // **Rule 6.** Only a job that reads the original is a source for other sizes and crops.
  claim every photo: Photo, job: Job {
    @sources_by_photo.has(photo, job)
      == (@running.get(job.id) == Work { rendition: job.rendition, reads_original: true }
        and job.rendition.photo == photo
        and job.rendition.is_source())
  }

pub fn Jobs.new() -> Jobs { Jobs {} }

// Returns the job that makes exactly this picture.
pub fn Jobs.making(self, wanted: Rendition) -> JobId? {
  claim every id: JobId { (result == id) == (@running.get(id)?.rendition == wanted) }

  @by_rendition.get(wanted)
}

// Returns the oldest job that `wanted` can be made from. The oldest is likely to finish first, and
// since later jobs never change that choice, identical requests always wait for the same job.
pub fn Jobs.source_for(self, wanted: Rendition) -> JobId? {
  claim if result is some(id) { @running.has(id) and feeds(@running[id], wanted) }
  claim every id, source in @running {
    if feeds(source, wanted) { result is some(chosen) and chosen <= id }
  }

  prove every id, work in @running {
    if work.reads_original and suits(work.rendition, wanted) {
      @sources_by_photo.has(wanted.photo, Job { id, rendition: work.rendition })
    }
  }

  // Drawing a mark scales nothing, so the unmarked twin will do even if it's derived.
  can_use_twin = wanted.watermark is :mark(_) and not wanted.is_enlargement()
  var oldest = if can_use_twin { @making(wanted.twin()) } else { none }
  sources = @sources_by_photo.get(wanted.photo) else return oldest
  for source in sources {
    invariant every id, work in @running {
      if suits(work.rendition, wanted) and lacks_only_the_mark(work.rendition, wanted) {
        oldest is some(chosen) and chosen <= id
      }
    }

    invariant every job: Job {
      if @sources_by_photo.has(wanted.photo, job)
          and not _rest.has(job)
          and suits(job.rendition, wanted) {
        oldest is some(id) and id <= job.id
      }
    }

    if oldest is some(id) and id < source.id { continue }
    if source.rendition.can_make(wanted) { oldest = source.id }
  }

  oldest
}

pub fn Jobs.start(edit self, rendition: Rendition, reads_original: Bool) -> Job {
  proved require every _, other in @running { other.rendition != rendition }
  claim result == Job { id: old @next_id, rendition } and @next_id == old @next_id + 1
  claim @running.get(result.id) == Work { rendition, reads_original }
  claim @decodes == old @decodes + if reads_original { 1 } else { 0 }
  claim every other: JobId {
    other == result.id or @running.get(other) == (old @running).get(other)
  }

  job = Job { id: @next_id, rendition }
  @next_id = @next_id.checked_add(1) else out_of_ids()
  @running[job.id] = Work { rendition, reads_original }
  @by_rendition[rendition] = job.id
  if reads_original { @decodes += 1 }
  if reads_original and rendition.is_source() { @sources_by_photo.add(rendition.photo, job) }
  job
}

// At a million jobs or requests a second, this takes 290,000 years.
pub fn out_of_ids() -> never { panic("every number for a job or an arrival has been used") }

pub fn Jobs.remove(edit self, id: JobId) {
  proved require @running.has(id)
  claim not @running.has(id) and @next_id == old @next_id and @decodes <= old @decodes
  claim every other: JobId {
    other == id or @running.get(other) == (old @running).get(other)
  }

  work = @running.swap_remove(id) else panic("only a running job is removed")
  rendition = work.rendition
  @by_rendition.swap_remove(rendition)
  if work.reads_original { @decodes -= 1 }
  @sources_by_photo.remove(rendition.photo, Job { id, rendition })
}
