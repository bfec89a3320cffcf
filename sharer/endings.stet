// Answers the requests whose job has ended, and moves on those that were chained onto it.

part of renditions

// What becomes of a request when the job that it was waiting for ends.
type Sequel =
  | answer(Answer)  // The job was for its very picture.
  | wait(Wait)      // It joins the job that an identical request has just started, or it queues.
  | start(Source)   // It starts a job for its very picture.

// This takes the Sharer's fields, since its claims don't hold until all the requests have moved on.
fn sequel_for(wanted: Rendition, ended: Job, outcome: Outcome, jobs: Jobs, limit: u32) -> Sequel {
  proved require is_possible(wanted), wanted == ended.rendition or suits(ended.rendition, wanted)

  if wanted == ended.rendition {
    return :answer(if outcome is :rendered { :picture(ended.id) } else { :render_failed })
  }

  if jobs.making(wanted) is some(job) { return :wait(:job(job)) }
  if outcome is :rendered {
    return :start(:picture(Cutout { job: ended, region: ended.rendition.region_of(wanted.crop) }))
  }

  // A retry goes back to the original, since chaining it again could keep it waiting behind one
  // failure after another. With no limit there's no queue, so it starts at once, among the replies.
  if limit == 0 { :start(:original) } else { :wait(:own_decode) }
}

fn Sharer.end_job(edit self, job: JobId, outcome: Outcome) -> List<Instruction> {
  spec ending = Ending { before: old self, job, outcome }

  claim never panics except [out_of_ids, sorted.SortedMap.count_one_more]
  claim terminates
  claim if not (old @jobs.running).has(job) { result.is_empty() and identical(self, old self) }
  claim ending.is_done(result, self)

  ended = Job { id: job, rendition: @jobs.running.get(job)?.rendition else return [] }
  @jobs.remove(job)

  var instructions = List<Instruction>()
  tickets = @waiters.of_job(job)
  for at, ticket in tickets {
    invariant are_still_waiting(tickets[at..], job, @waiters.all)
    invariant ending.explains(Stage { jobs: @jobs, all: @waiters.all, instructions })

    spec was = Stage { jobs: @jobs, all: @waiters.all, instructions }
    proof was_served(ending, was, ticket)
    wanted = @waiters.all[ticket].wanted
    sequel = sequel_for(wanted, ended, outcome, @jobs, @limit)
    match sequel {
      :answer(answer) => {
        _ = @waiters.remove(ticket)
        instructions.push(:reply(Reply { ticket, answer }))
      }
      :wait(awaits) => @waiters.move(ticket, awaits)
      :start(source) => {
        started = @jobs.start(wanted, reads_original: source is :original)
        @waiters.move(ticket, :job(started.id))
        instructions.push(:render(Render { job: started, source }))
      }
    }

    spec now = Stage { jobs: @jobs, all: @waiters.all, instructions }
    proof a_sequel_is_explained(ending, ticket, sequel, was, now)
  }

  proof an_ending_keeps_the_rules(ending, @jobs, @waiters.all)
  instructions
}
