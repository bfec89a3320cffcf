// Makes calls on one sharer, and counts the instructions that come back.
#ifndef CROWD_H
#define CROWD_H

#include "expect.h"
#include "samples.h"

static renditions_Sharer sharer;
static struct Tally {
  long decodes, cancels, replies, pictures, withdrawals, most_waiting;
  int64_t last_job;  // Jobs are numbered from 1, in the order that they start.
} tally;

static inline long waiting(void) { return renditions_Sharer_waiting_requests(&sharer); }
static inline long queued(void) { return renditions_Sharer_queued_requests(&sharer); }
static inline long running(void) { return renditions_Sharer_running_jobs(&sharer); }

static inline void open_sharer(uint32_t limit) {
  tally = (struct Tally){0};
  if (limit) renditions_Sharer_with_limit(limit, &sharer);
  else renditions_Sharer_new(&sharer);
}

static inline void count(renditions_InstructionList list) {
  for (const renditions_Instruction *next = list.data; next < list.data + list.size; next++) {
    switch (next->kind) {
    case renditions_Instruction_render:
      EXPECT(next->render.job.id == ++tally.last_job);
      tally.decodes += next->render.source.kind == renditions_Source_original;
      break;
    case renditions_Instruction_cancel:
      tally.cancels++;
      break;
    case renditions_Instruction_reply:
      tally.replies++;
      tally.pictures += next->reply.answer.kind == renditions_Answer_picture;
      tally.withdrawals += next->reply.answer.kind == renditions_Answer_withdrawn;
      break;
    }
  }
  renditions_drop_InstructionList(&list);
}

static inline void request(uint64_t visitor, uint64_t number, renditions_Rendition wanted) {
  renditions_Ticket ticket = {visitor, number};
  renditions_InstructionListOrMisuse result = renditions_Sharer_request(&sharer, &ticket, &wanted);
  EXPECT(result.kind == renditions_InstructionListOrMisuse_ok);
  count(result.ok);
  if (waiting() > tally.most_waiting) tally.most_waiting = waiting();
}

static inline void withdraw(uint64_t visitor, uint64_t number) {
  count(renditions_Sharer_withdraw(&sharer, &(renditions_Ticket){visitor, number}));
}

static inline void disconnect(uint64_t visitor) { count(renditions_Sharer_disconnect(&sharer, visitor)); }
static inline void render(int64_t job) { count(renditions_Sharer_finish(&sharer, job, renditions_Outcome_rendered)); }
static inline void fail(int64_t job) { count(renditions_Sharer_finish(&sharer, job, renditions_Outcome_failed)); }

// Reports each job as rendered, in the order that they start, until none is left.
static inline void render_all(void) {
  for (int64_t job = 1; job <= tally.last_job; job++) render(job);
}

// Returns what a crowd's nth request asks for.
typedef renditions_Rendition NthPicture(int n);

// On a new sharer, chains visitor 1's first requests onto the full-size photo, which then fails.
static inline void make_retries(renditions_Photo original, int size, NthPicture *retry) {
  request(0, 0, whole(original, original.width, original.height));
  for (int i = 0; i < size; i++) request(1, i, retry(i));
  fail(1);
}

// Half of the crowd are retries, and the others queue behind them. They're all visitor 1's.
static inline void queue_behind_retries(renditions_Photo original, int size, NthPicture *retry, NthPicture *other) {
  make_retries(original, size / 2, retry);
  for (int i = 0; i < size / 2; i++) request(1, size / 2 + i, other(i));
}

#endif
