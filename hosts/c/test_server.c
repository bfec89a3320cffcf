// Drives the toy server, from several threads at once, and checks the pixels of every reply.
#include <math.h>
#include <sched.h>
#include <signal.h>
#include <stdatomic.h>
#include <string.h>
#include <sys/resource.h>
#include <sys/wait.h>
#include <unistd.h>
#include "visitors.h"

enum { VISITORS = 4, WORKERS = 3, REQUESTS = 5000 };

typedef struct {
  renditions_Rendition wanted;
  atomic_int replies;
  bool was_abandoned;
} Request;

static Request requests[VISITORS][REQUESTS];
static atomic_bool visitors_are_done;

static const renditions_Rendition thumbnail = {
  .photo = {1, 120, 80}, .crop = {0, 0, 120, 80}, .width = 12, .height = 8,
  .watermark = {.kind = renditions_Watermark_unmarked},
};

// A job's replies are sent by the thread that ran it, so each thread notes its latest job.
static _Thread_local struct { renditions_Job job; bool has_failed; } latest;
static int64_t fail_every;  // If this is 0, no job fails.
static atomic_int failed_decodes, failed_derivations, error_replies;

static bool fail_some_jobs(const renditions_Render *render) {
  latest.job = render->job;
  latest.has_failed = fail_every && (render->job.id - 1) % fail_every == 0;
  if (latest.has_failed) ++*(is_decode(render) ? &failed_decodes : &failed_derivations);
  return latest.has_failed;
}

// Makes a request, and notes what it wants so that its reply can be checked.
static void request_checked(uint64_t visitor, uint64_t number, renditions_Rendition wanted) {
  requests[visitor][number].wanted = wanted;
  request(visitor, number, wanted);
}

// A withdrawal's reply is sent by the thread that makes it, before its call returns.
static _Thread_local Request *withdrawing;
static atomic_int withdrawn_replies;

// Whether or not this crosses with another reply, the request ends up with just one.
static void withdraw_checked(uint64_t visitor, uint64_t number) {
  withdrawing = &requests[visitor][number];
  withdraw(visitor, number);
  EXPECT(withdrawing->replies == 1);
  withdrawing = NULL;
}

static bool same_watermark(renditions_Watermark a, renditions_Watermark b) {
  return a.kind == b.kind && (a.kind == renditions_Watermark_unmarked || a.mark == b.mark);
}

static bool same_rendition(const renditions_Rendition *a, const renditions_Rendition *b) {
  return a->photo.id == b->photo.id && memcmp(&a->crop, &b->crop, sizeof a->crop) == 0 &&
         a->width == b->width && a->height == b->height && same_watermark(a->watermark, b->watermark);
}

// A request gets an error only if the job for its very picture fails, and not if a source does.
// However a picture was made, it has to be the same as one that's made straight from the original.
static void check_reply(const renditions_Reply *reply, const Picture *picture) {
  Request *asked = &requests[reply->ticket.visitor][reply->ticket.request];
  const renditions_Rendition *wanted = &asked->wanted;
  EXPECT(!asked->was_abandoned && ++asked->replies == 1);
  if (withdrawing) {
    EXPECT(asked == withdrawing && reply->answer.kind == renditions_Answer_withdrawn && !picture);
    withdrawn_replies++;
    return;
  }

  EXPECT(same_rendition(&latest.job.rendition, wanted));
  if (latest.has_failed) {
    EXPECT(reply->answer.kind == renditions_Answer_render_failed && !picture);
    error_replies++;
    return;
  }

  EXPECT(reply->answer.kind == renditions_Answer_picture && reply->answer.picture == latest.job.id);
  EXPECT(picture && picture->width == wanted->width && picture->height == wanted->height);
  EXPECT(same_watermark(picture->watermark, wanted->watermark));

  for (uint32_t row = 0; row < wanted->height; row++) {
    for (uint32_t column = 0; column < wanted->width; column++) {
      Pixel pixel = picture->pixels[row * wanted->width + column];
      EXPECT(fabs(wanted->crop.x + (column + 0.5) * wanted->crop.width / wanted->width - pixel.x) < 1e-9);
      EXPECT(fabs(wanted->crop.y + (row + 0.5) * wanted->crop.height / wanted->height - pixel.y) < 1e-9);
    }
  }
}

static renditions_Rendition random_rendition(unsigned *seed) {
  static const renditions_Crop crops[] = {{0, 0, 120, 80}, {19, 1, 79, 79}, {31, 17, 41, 23}};
  static const uint32_t sizes[] = {5, 13, 37, 78, 130};
  renditions_Rendition wanted = thumbnail;
  wanted.photo.id = rand_r(seed) % 3;
  wanted.crop = crops[rand_r(seed) % 3];
  wanted.width = sizes[rand_r(seed) % 5];
  wanted.height = wanted.width * 2 / 3;
  if (rand_r(seed) % 2) wanted = marked(wanted, rand_r(seed) % 2);
  return wanted;
}

// Asks for 10 pictures at a time, may withdraw some, and then either waits for the rest or leaves
// and comes back.
static void *visit(void *argument) {
  uint64_t visitor = (uintptr_t)argument;
  unsigned seed = visitor;
  Request *mine = requests[visitor];
  for (int first = 0; first < REQUESTS; first += 10) {
    for (int i = first; i < first + 10; i++) request_checked(visitor, i, random_rendition(&seed));

    for (int left = rand_r(&seed) % 4; left > 0; left--) withdraw_checked(visitor, first + rand_r(&seed) % 10);

    bool leaves = rand_r(&seed) % 3 == 0;
    if (leaves) server_disconnect(&server, visitor);
    for (int i = first; i < first + 10; i++) {
      if (leaves) mine[i].was_abandoned = true;
      else while (mine[i].replies == 0) sched_yield();
    }
  }
  return NULL;
}

static void *work(void *unused) {
  while (!visitors_are_done) if (!server_work(&server)) sched_yield();
  return unused;
}

static void open_checked_server(uint32_t limit, int64_t one_failure_in) {
  memset(requests, 0, sizeof requests);
  visitors_are_done = false;
  fail_every = one_failure_in;
  failed_decodes = failed_derivations = error_replies = withdrawn_replies = 0;
  server_open(&server, limit, check_reply);
  server.should_fail = fail_some_jobs;
}

static void test_visitors_and_workers_at_once(uint32_t limit, int64_t one_failure_in) {
  pthread_t visitors[VISITORS], workers[WORKERS];
  open_checked_server(limit, one_failure_in);
  for (int i = 0; i < WORKERS; i++) EXPECT(pthread_create(&workers[i], NULL, work, NULL) == 0);
  for (uintptr_t i = 0; i < VISITORS; i++) EXPECT(pthread_create(&visitors[i], NULL, visit, (void *)i) == 0);
  for (int i = 0; i < VISITORS; i++) pthread_join(visitors[i], NULL);
  visitors_are_done = true;
  for (int i = 0; i < WORKERS; i++) pthread_join(workers[i], NULL);

  EXPECT(renditions_Sharer_waiting_requests(&server.sharer) == 0);
  EXPECT(renditions_Sharer_running_jobs(&server.sharer) == 0 && TAILQ_EMPTY(&server.queue) && !server.tasks);
  EXPECT(server.derived > 0 && server.canceled > 0 && withdrawn_replies > 0);
  if (one_failure_in) EXPECT(failed_decodes > 0 && failed_derivations > 0 && error_replies > 0);
  server_close(&server);
}

static void test_a_picture_outlives_its_failed_source(void) {
  Request *large = &requests[0][0], *small = &requests[1][0];
  open_checked_server(0, 2);  // Job 1 fails, and job 2 doesn't.
  request_checked(0, 0, thumbnail);
  request_checked(1, 0, marked(whole(thumbnail.photo, 6, 8), 7));
  EXPECT(server.decoded == 1);

  while (server_work(&server)) {}
  EXPECT(large->replies == 1 && small->replies == 1 && error_replies == 1);
  EXPECT(server.decoded == 2 && server.derived == 0);
  server_close(&server);
}

// The two tiles that queue are so far apart that the server won't make their cover.
static void test_tiles_outlive_a_cover_that_is_too_large(void) {
  static const renditions_Crop crops[] = {{50, 50, 10, 10}, {0, 0, 10, 10}, {5990, 3990, 10, 10}};
  open_checked_server(1, 0);
  for (int i = 0; i < 3; i++) request_checked(i, 0, unscaled(photo(1), crops[i]));

  while (server_work(&server)) {}
  for (int i = 0; i < 3; i++) EXPECT(requests[i][0].replies == 1);
  EXPECT(error_replies == 0 && server.decoded == 4 && server.derived == 0);
  server_close(&server);
}

static int rows;

static void reload_during_the_third_row(const renditions_Render *render) {
  if (render->job.id != 1 || ++rows != 3) return;
  server_disconnect(&server, 0);
  requests[0][0].was_abandoned = true;
  request_checked(0, 1, thumbnail);
}

static void test_a_canceled_job_stops_partway(void) {
  open_checked_server(0, 0);
  server.before_row = reload_during_the_third_row;
  request_checked(0, 0, thumbnail);
  while (server_work(&server)) {}
  EXPECT(rows == 3 && requests[0][1].replies == 1);
  server_close(&server);
}

// Here each visitor has one request at a time, and asks, withdraws or leaves while jobs are drawn.
static struct {
  unsigned seed;
  int requests_made[VISITORS];
  int abandoned_decodes, abandoned_derivations;
} traffic;

static Request *waiting_request(int visitor) {
  if (traffic.requests_made[visitor] == 0) return NULL;
  Request *asked = &requests[visitor][traffic.requests_made[visitor] - 1];
  return asked->was_abandoned || asked->replies ? NULL : asked;
}

// A job is only of use to someone who waits for its very picture, or a smaller one of its photo.
static bool may_be_needed(const renditions_Rendition *made) {
  for (int visitor = 0; visitor < VISITORS; visitor++) {
    const Request *asked = waiting_request(visitor);
    if (!asked) continue;
    if (same_rendition(made, &asked->wanted)) return true;
    if (made->watermark.kind == renditions_Watermark_unmarked && made->photo.id == asked->wanted.photo.id &&
        made->width >= asked->wanted.width) return true;
  }
  return false;
}

static void come_or_go(void) {
  int visitor = rand_r(&traffic.seed) % VISITORS;
  Request *asked = waiting_request(visitor);
  if (asked && rand_r(&traffic.seed) % 2) {
    withdraw_checked(visitor, traffic.requests_made[visitor] - 1);
  } else if (asked) {
    server_disconnect(&server, visitor);
    asked->was_abandoned = true;
  } else if (traffic.requests_made[visitor] < REQUESTS) {
    request_checked(visitor, traffic.requests_made[visitor]++, random_rendition(&traffic.seed));
  }
}

static void check_row(const renditions_Render *render) {
  EXPECT(may_be_needed(&render->job.rendition));
  if (rand_r(&traffic.seed) % 20 == 0) come_or_go();
  if (may_be_needed(&render->job.rendition)) return;
  ++*(is_decode(render) ? &traffic.abandoned_decodes : &traffic.abandoned_derivations);
}

static void test_no_row_is_drawn_for_nobody(uint32_t limit, int64_t one_failure_in) {
  memset(&traffic, 0, sizeof traffic);
  open_checked_server(limit, one_failure_in);
  server.before_row = check_row;
  for (int i = 0; i < REQUESTS; i++) {
    come_or_go();
    if (rand_r(&traffic.seed) % 2) server_work(&server);
  }
  while (server_work(&server)) {}

  for (int visitor = 0; visitor < VISITORS; visitor++) EXPECT(!waiting_request(visitor));
  EXPECT(traffic.abandoned_decodes > 0 && traffic.abandoned_derivations > 0 && withdrawn_replies > 0);
  server_close(&server);
}

static renditions_Answer last_answer;
static renditions_Watermark last_watermark;

static void keep_reply(const renditions_Reply *reply, const Picture *picture) {
  last_answer = reply->answer;
  if (picture) last_watermark = picture->watermark;
}

static void test_a_forgotten_watermark_is_mark_zero(void) {
  renditions_Rendition wanted = {.photo = thumbnail.photo, .crop = thumbnail.crop, .width = 12, .height = 8};
  last_watermark = thumbnail.watermark;
  server_open(&server, 0, keep_reply);
  request(1, 1, wanted);
  while (server_work(&server)) {}
  EXPECT(last_watermark.kind == renditions_Watermark_mark && last_watermark.mark == 0);
  server_close(&server);
}

static void test_an_unused_mark_does_not_keep_requests_apart(void) {
  renditions_Rendition wanted = thumbnail;
  server_open(&server, 0, keep_reply);
  for (uint64_t visitor = 0; visitor < 100; visitor++) {
    wanted.watermark.mark = visitor;
    request(visitor, 1, wanted);
  }
  while (server_work(&server)) {}
  EXPECT(server.decoded == 1 && server.derived == 0);
  server_close(&server);
}

static void test_bad_requests_get_answers(void) {
  renditions_Rendition wanted = thumbnail;
  server_open(&server, 0, keep_reply);

  request(1, 1, (renditions_Rendition){0});
  EXPECT(last_answer.kind == renditions_Answer_refused && last_answer.refused == renditions_Flaw_no_pixels);

  wanted.crop.x = UINT32_MAX;
  request(1, 1, wanted);
  EXPECT(last_answer.kind == renditions_Answer_refused && last_answer.refused == renditions_Flaw_crop_outside_photo);

  wanted = thumbnail;
  wanted.width = wanted.height = UINT32_MAX;
  request(1, 1, wanted);
  EXPECT(!server_request(&server, (renditions_Ticket){1, 1}, thumbnail));
  while (server_work(&server)) {}
  EXPECT(last_answer.kind == renditions_Answer_render_failed);
  server_close(&server);
}

// The proofs only cover cases that exist. Any other number mustn't pass as unmarked or as rendered.
static void ask_for_an_unknown_watermark(void) {
  renditions_Rendition wanted = thumbnail;
  wanted.watermark.kind = 2;
  request(1, 1, wanted);
}

static void report_an_unknown_outcome(void) {
  request(1, 1, thumbnail);
  renditions_InstructionList list = renditions_Sharer_finish(&server.sharer, 1, 2);
  renditions_drop_InstructionList(&list);
}

static void test_it_aborts(void (*misuse)(void)) {
  pid_t child = fork();
  EXPECT(child >= 0);
  if (child == 0) {
    setrlimit(RLIMIT_CORE, &(struct rlimit){0, 0});
    close(STDERR_FILENO);
    server_open(&server, 0, keep_reply);
    misuse();
    _exit(0);
  }

  int status;
  EXPECT(waitpid(child, &status, 0) == child && WIFSIGNALED(status) && WTERMSIG(status) == SIGABRT);
}

int main(void) {
  test_it_aborts(ask_for_an_unknown_watermark);
  test_it_aborts(report_an_unknown_outcome);
  test_a_forgotten_watermark_is_mark_zero();
  test_an_unused_mark_does_not_keep_requests_apart();
  test_bad_requests_get_answers();
  test_a_picture_outlives_its_failed_source();
  test_tiles_outlive_a_cover_that_is_too_large();
  test_a_canceled_job_stops_partway();
  for (uint32_t limit = 0; limit <= 2; limit++) {
    test_no_row_is_drawn_for_nobody(limit, 0);
    test_no_row_is_drawn_for_nobody(limit, 4);
    test_visitors_and_workers_at_once(limit, 0);
    test_visitors_and_workers_at_once(limit, 4);
  }
}
