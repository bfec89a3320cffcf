// Makes calls on one sharer, and counts the instructions that come back.
#ifndef CROWD_H
#define CROWD_H

#include "expect.h"
#include "renditions.h"

static renditions_Sharer sharer;
static struct Tally {
  long decodes, cancels, pictures, withdrawals, most_waiting;
  int64_t last_job;  // Jobs are numbered from 1, in the order that they start.
} tally;

static inline long waiting(void) { return renditions_Sharer_waiting_requests(&sharer); }
static inline long queued(void) { return renditions_Sharer_queued_requests(&sharer); }
static inline long running(void) { return renditions_Sharer_running_jobs(&sharer); }

static inline void open_sharer(uint32_t limit) {
  tally = (struct Tally){0};
  renditions_Sharer_with_limit(limit, &sharer);
}

static inline void count(renditions_InstructionList list) {
  for (const renditions_Instruction *next = list.data; next < list.data + list.size; next++) {
    switch (next->kind) {
    case renditions_Instruction_render:
      EXPECT(next->render.job.id == ++tally.last_job);
      tally.decodes += next->render.source.kind == renditions_Source_original;
      break;
    case renditions_Instruction_cancel:
      tally.cancels++;
      break;
    case renditions_Instruction_reply:
      tally.pictures += next->reply.answer.kind == renditions_Answer_picture;
      tally.withdrawals += next->reply.answer.kind == renditions_Answer_withdrawn;
      break;
    }
  }
  renditions_drop_InstructionList(&list);
}

static inline void request(uint64_t visitor, uint64_t number, renditions_Rendition wanted) {
  renditions_Ticket ticket = {visitor, number};
  renditions_InstructionListOrMisuse result = renditions_Sharer_request(&sharer, &ticket, &wanted);
  EXPECT(result.kind == renditions_InstructionListOrMisuse_ok);
  count(result.ok);
  if (waiting() > tally.most_waiting) tally.most_waiting = waiting();
}

static inline void withdraw(uint64_t visitor, uint64_t number) {
  count(renditions_Sharer_withdraw(&sharer, &(renditions_Ticket){visitor, number}));
}

static inline void disconnect(uint64_t visitor) { count(renditions_Sharer_disconnect(&sharer, visitor)); }
static inline void render(int64_t job) { count(renditions_Sharer_finish(&sharer, job, renditions_Outcome_rendered)); }
static inline void fail(int64_t job) { count(renditions_Sharer_finish(&sharer, job, renditions_Outcome_failed)); }

static inline renditions_Rendition cropped(renditions_Photo photo, renditions_Crop crop, uint32_t width, uint32_t height) {
  return (renditions_Rendition){photo, crop, width, height, {.kind = renditions_Watermark_unmarked}};
}

static inline renditions_Rendition whole(renditions_Photo photo, uint32_t width, uint32_t height) {
  return cropped(photo, (renditions_Crop){0, 0, photo.width, photo.height}, width, height);
}

#endif
