#include "server.h"
#include <search.h>
#include <stdatomic.h>
#include <stdlib.h>

struct Task {
  renditions_Render render;
  Picture *source;  // This is NULL for the original.
  bool has_begun;   // A worker has taken it from the queue, and will discard it.
  atomic_bool is_canceled;
  TAILQ_ENTRY(Task) link;
};

static int compare_ids(const void *a, const void *b) {
  int64_t first = ((const Task *)a)->render.job.id, second = ((const Task *)b)->render.job.id;
  return (first > second) - (first < second);
}

static void release(Picture *picture) {
  if (picture && --picture->users == 0) free(picture);
}

// Interpolates between the centers of the pixels around a point.
static Pixel sample(const Picture *picture, double x, double y) {
  size_t column = (size_t)(x - 0.5), row = (size_t)(y - 0.5);
  const Pixel *here = &picture->pixels[row * picture->width + column];
  const Pixel *right = column + 1 < picture->width ? here + 1 : here;
  const Pixel *below = row + 1 < picture->height ? here + picture->width : here;
  return (Pixel){here->x + (right->x - here->x) * (x - 0.5 - column),
                 here->y + (below->y - here->y) * (y - 0.5 - row)};
}

// Returns NULL if the picture is too large to make, or its job is canceled.
static Picture *draw(const Server *server, const Task *task) {
  const renditions_Rendition *wanted = &task->render.job.rendition;
  uint64_t area = (uint64_t)wanted->width * wanted->height;
  Picture *picture = area <= 4000000 ? malloc(sizeof *picture + area * sizeof(Pixel)) : NULL;
  if (!picture) return NULL;
  *picture = (Picture){wanted->width, wanted->height, wanted->watermark, .users = 1};

  renditions_Crop crop = wanted->crop;
  renditions_Region from = {crop.x, crop.y, crop.x + crop.width, crop.y + crop.height};
  if (task->source) from = task->render.source.picture.region;

  Pixel *pixel = picture->pixels;
  for (uint32_t row = 0; row < wanted->height; row++) {
    if (task->is_canceled) {
      free(picture);
      return NULL;
    }
    if (server->before_row) server->before_row(&task->render);
    for (uint32_t column = 0; column < wanted->width; column++) {
      double x = from.left + (from.right - from.left) * (column + 0.5) / wanted->width;
      double y = from.top + (from.bottom - from.top) * (row + 0.5) / wanted->height;
      *pixel++ = task->source ? sample(task->source, x, y) : (Pixel){x, y};
    }
  }
  return picture;
}

static void enqueue(Server *server, const renditions_Render *render, Picture *finished) {
  Task *task = calloc(1, sizeof *task);
  if (!task) abort();
  task->render = *render;
  if (render->source.kind == renditions_Source_picture) {
    task->source = finished;
    finished->users++;
    server->derived++;
  } else {
    server->decoded++;
  }

  if (!tsearch(task, &server->tasks, compare_ids)) abort();

  // A derived job holds its source's pixels, and is all that's left before a reply.
  if (task->source && server->first_decode) TAILQ_INSERT_BEFORE(server->first_decode, task, link);
  else TAILQ_INSERT_TAIL(&server->queue, task, link);
  if (!task->source && !server->first_decode) server->first_decode = task;
}

static void dequeue(Server *server, Task *task) {
  if (task == server->first_decode) server->first_decode = TAILQ_NEXT(task, link);
  TAILQ_REMOVE(&server->queue, task, link);
}

static void discard(Server *server, Task *task) {
  tdelete(task, &server->tasks, compare_ids);
  release(task->source);
  free(task);
}

// A job that has begun stops before its next row. The library ignores its worker's report.
static void cancel(Server *server, int64_t job) {
  server->canceled++;
  Task **found = tfind(&(Task){.render.job.id = job}, &server->tasks, compare_ids);
  if (!found) abort();  // Only a running job is ever canceled.

  Task *task = *found;
  if (task->has_begun) {
    task->is_canceled = true;
  } else {
    dequeue(server, task);
    discard(server, task);
  }
}

// `finished` is the result of the job that has just ended, which is the only picture that
// instructions ever name. The lock is still held, so they're carried out in the order they're given.
static void carry_out(Server *server, renditions_InstructionList list, Picture *finished) {
  for (size_t i = 0; i < list.size; i++) {
    const renditions_Instruction *next = &list.data[i];
    switch (next->kind) {
    case renditions_Instruction_render:
      enqueue(server, &next->render, finished);
      break;
    case renditions_Instruction_cancel:
      cancel(server, next->cancel);
      break;
    case renditions_Instruction_reply:
      server->send(&next->reply, next->reply.answer.kind == renditions_Answer_picture ? finished : NULL);
      break;
    }
  }
  renditions_drop_InstructionList(&list);
}

void server_open(Server *server, uint32_t limit, Send *send) {
  *server = (Server){.limit = limit, .send = send};
  pthread_mutex_init(&server->lock, NULL);
  TAILQ_INIT(&server->queue);
  renditions_Sharer_with_limit(limit, &server->sharer);
}

void server_close(Server *server) {
  while (!TAILQ_EMPTY(&server->queue)) cancel(server, TAILQ_FIRST(&server->queue)->render.job.id);
  renditions_drop_Sharer(&server->sharer);
  pthread_mutex_destroy(&server->lock);
}

bool server_request(Server *server, renditions_Ticket ticket, renditions_Rendition wanted) {
  pthread_mutex_lock(&server->lock);
  renditions_InstructionListOrMisuse result = renditions_Sharer_request(&server->sharer, &ticket, &wanted);
  bool is_accepted = result.kind == renditions_InstructionListOrMisuse_ok;
  if (is_accepted) carry_out(server, result.ok, NULL);
  pthread_mutex_unlock(&server->lock);
  return is_accepted;
}

void server_disconnect(Server *server, uint64_t visitor) {
  pthread_mutex_lock(&server->lock);
  carry_out(server, renditions_Sharer_disconnect(&server->sharer, visitor), NULL);
  pthread_mutex_unlock(&server->lock);
}

void server_withdraw(Server *server, renditions_Ticket ticket) {
  pthread_mutex_lock(&server->lock);
  carry_out(server, renditions_Sharer_withdraw(&server->sharer, &ticket), NULL);
  pthread_mutex_unlock(&server->lock);
}

// The sharer replaces a canceled decode at once, so the new one may have to wait for it to stop.
static Task *begin_next(Server *server) {
  bool has_room = server->limit == 0 || server->open_originals < server->limit;
  Task *task = TAILQ_FIRST(&server->queue);
  if (!task || (!task->source && !has_room)) return NULL;

  dequeue(server, task);
  task->has_begun = true;
  if (!task->source) server->open_originals++;
  return task;
}

bool server_work(Server *server) {
  pthread_mutex_lock(&server->lock);
  Task *task = begin_next(server);
  pthread_mutex_unlock(&server->lock);
  if (!task) return false;

  if (server->before_job) server->before_job(&task->render);
  Picture *picture = server->should_fail && server->should_fail(&task->render) ? NULL : draw(server, task);
  renditions_Outcome outcome = picture ? renditions_Outcome_rendered : renditions_Outcome_failed;

  pthread_mutex_lock(&server->lock);
  if (!task->source) server->open_originals--;
  carry_out(server, renditions_Sharer_finish(&server->sharer, task->render.job.id, outcome), picture);
  release(picture);
  discard(server, task);
  pthread_mutex_unlock(&server->lock);
  return true;
}
