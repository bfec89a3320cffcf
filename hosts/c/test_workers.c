// Checks which job the toy server's workers begin, and when.
#include <malloc.h>
#include <semaphore.h>
#include <stdatomic.h>
#include <string.h>
#include <unistd.h>
#include "visitors.h"

static atomic_int pictures, withdrawals;
static renditions_Ticket last_answered;

static void count_reply(const renditions_Reply *reply, const Picture *picture) {
  last_answered = reply->ticket;
  if (picture) pictures++;
  if (reply->answer.kind == renditions_Answer_withdrawn) withdrawals++;
}

static void open_server(uint32_t limit, void (*before_job)(const renditions_Render *)) {
  pictures = withdrawals = 0;
  server_open(&server, limit, count_reply);
  server.before_job = before_job;
}

// A worker that runs one job, and is held at the start of it, where a cancel can't stop it.
typedef struct {
  pthread_t thread;
  sem_t has_looked, may_go_on;
  bool has_job, fails;
  renditions_Render render;
} Worker;

static _Thread_local Worker *this_worker;

static void hold_worker(const renditions_Render *render) {
  this_worker->has_job = true;
  this_worker->render = *render;
  sem_post(&this_worker->has_looked);
  sem_wait(&this_worker->may_go_on);
}

static bool worker_was_told_to_fail(const renditions_Render *render) {
  (void)render;
  return this_worker->fails;
}

static void *work_once(void *worker) {
  this_worker = worker;
  if (!server_work(&server)) sem_post(&this_worker->has_looked);
  return NULL;
}

static void end(Worker *worker) {
  sem_post(&worker->may_go_on);
  pthread_join(worker->thread, NULL);
  worker->has_job = false;
}

// Returns the id of the job that the worker begins, or 0 if there's none for it.
static int64_t begin(Worker *worker) {
  *worker = (Worker){0};
  sem_init(&worker->has_looked, 0, 0);
  sem_init(&worker->may_go_on, 0, 0);
  EXPECT(pthread_create(&worker->thread, NULL, work_once, worker) == 0);
  sem_wait(&worker->has_looked);
  if (!worker->has_job) end(worker);
  return worker->render.job.id;
}

static void test_a_decode_waits_for_a_canceled_one_to_stop(bool is_withdrawn_too) {
  Worker first, second;
  open_server(1, hold_worker);
  request(1, 1, whole(photo(1), 600, 400));
  EXPECT(begin(&first) == 1);
  request(2, 1, whole(photo(2), 600, 400));
  withdraw(1, 1);
  EXPECT(server.canceled == 1 && server.decoded == 2);
  EXPECT(begin(&second) == 0);

  if (is_withdrawn_too) withdraw(2, 1);
  end(&first);
  EXPECT(begin(&second) == (is_withdrawn_too ? 0 : 2));
  if (second.has_job) end(&second);
  EXPECT(pictures == !is_withdrawn_too && withdrawals == 1 + is_withdrawn_too);
  server_close(&server);
}

static void test_a_derived_job_goes_past_a_decode_that_is_held(void) {
  Worker first, second;
  renditions_Rendition small = whole(photo(1), 30, 20);
  open_server(1, hold_worker);
  request(1, 1, whole(photo(1), 60, 40));
  request(1, 2, small);
  EXPECT(begin(&first) == 1);
  end(&first);
  EXPECT(begin(&first) == 2);  // This is derived, and the mark waits for it.
  request(1, 3, marked(small, 1));

  request(2, 1, whole(photo(2), 60, 40));
  request(3, 1, whole(photo(3), 60, 40));
  EXPECT(begin(&second) == 3);
  server_disconnect(&server, 2);  // This cancels job 3, and orders job 4.
  end(&first);
  EXPECT(begin(&first) == 5);
  end(&first);
  EXPECT(pictures == 3 && begin(&first) == 0);
  end(&second);
  server_close(&server);
}

enum { LIMIT = 4, PHOTOS = 240 };

static atomic_int open_originals;
static atomic_bool is_done;

static void open_slowly(const renditions_Render *render) {
  EXPECT(is_decode(render) && ++open_originals <= LIMIT);
  usleep(300000);
  open_originals--;
}

static void *work_until_done(void *unused) {
  while (!is_done) if (!server_work(&server)) usleep(1000);
  return unused;
}

// On a slow machine, a picture could be sent before it's withdrawn. So none is drawn until then.
static atomic_int scrolled_past;

static void wait_for_the_scroll(const renditions_Render *render) {
  while (render->job.rendition.photo.id >= (uint64_t)scrolled_past && scrolled_past < PHOTOS - 12) usleep(1000);
}

static void test_scrolling_keeps_to_the_limit(void) {
  pthread_t workers[32];
  open_server(LIMIT, open_slowly);
  server.before_row = wait_for_the_scroll;
  for (int i = 0; i < 32; i++) EXPECT(pthread_create(&workers[i], NULL, work_until_done, NULL) == 0);
  for (int i = 0; i < PHOTOS; i++) request(1, i, whole(photo(i), 600, 400));
  for (; scrolled_past < PHOTOS - 12; scrolled_past++) {
    usleep(8000);
    withdraw(1, scrolled_past);
  }

  while (pictures + withdrawals < PHOTOS) usleep(1000);
  is_done = true;
  for (int i = 0; i < 32; i++) pthread_join(workers[i], NULL);
  EXPECT(withdrawals == 228 && pictures == 12);
  server_close(&server);
}

static void test_a_marked_gallery_is_sent_as_it_is_made(uint32_t limit) {
  open_server(limit, NULL);
  for (int i = 0; i < PHOTOS; i++) request(1, i, marked(whole(photo(i), 1500, 1000), 1));

  for (int jobs = 1; server_work(&server); jobs++) {
    EXPECT(pictures == jobs / 2 && (jobs < 2 || last_answered.request == (uint64_t)pictures - 1));
    struct mallinfo2 heap = mallinfo2();
    EXPECT((heap.uordblks + heap.hblkhd) / (1500 * 1000 * sizeof(Pixel)) <= 1);
  }
  EXPECT(pictures == PHOTOS);
  server_close(&server);
}

enum { WORKERS = 6, VISITORS = 3, REQUESTS = 8 };

// A second sharer gets the same calls as the server's, and so says which jobs are waiting to begin.
static struct {
  renditions_Sharer sharer;
  renditions_Render jobs[VISITORS * REQUESTS];  // These are in the order that they were given.
  int size;
} model;

static void forget_job(int64_t id) {
  int kept = 0;
  for (int i = 0; i < model.size; i++) {
    if (model.jobs[i].job.id != id) model.jobs[kept++] = model.jobs[i];
  }
  model.size = kept;
}

static void follow(renditions_InstructionList list) {
  for (size_t i = 0; i < list.size; i++) {
    if (list.data[i].kind == renditions_Instruction_render) model.jobs[model.size++] = list.data[i].render;
    if (list.data[i].kind == renditions_Instruction_cancel) forget_job(list.data[i].cancel);
  }
  renditions_drop_InstructionList(&list);
}

// Returns the oldest derived job, or else the oldest decode if there's room for it, or else 0.
static int64_t next_job(bool has_room) {
  for (int i = 0; i < model.size; i++) {
    if (!is_decode(&model.jobs[i])) return model.jobs[i].job.id;
  }
  return has_room && model.size > 0 ? model.jobs[0].job.id : 0;
}

static void end_and_follow(Worker *worker, bool fails) {
  worker->fails = fails;
  end(worker);
  follow(renditions_Sharer_finish(&model.sharer, worker->render.job.id,
                                  fails ? renditions_Outcome_failed : renditions_Outcome_rendered));
}

// Visitors ask, withdraw and leave, while workers begin and end their jobs in any order.
static void test_workers_begin_the_right_jobs(uint32_t limit) {
  Worker workers[WORKERS] = {0};
  unsigned seed = limit;
  int times_held_back = 0, derived_despite_that = 0;
  memset(&model, 0, sizeof model);
  renditions_Sharer_with_limit(limit, &model.sharer);
  open_server(limit, hold_worker);
  server.should_fail = worker_was_told_to_fail;

  for (int step = 0; step < 20000; step++) {
    renditions_Ticket ticket = {rand_r(&seed) % VISITORS, rand_r(&seed) % REQUESTS};
    Worker *worker = &workers[rand_r(&seed) % WORKERS];
    int choice = rand_r(&seed) % 20;
    if (choice == 0) {
      server_disconnect(&server, ticket.visitor);
      follow(renditions_Sharer_disconnect(&model.sharer, ticket.visitor));
    } else if (choice < 5) {
      server_withdraw(&server, ticket);
      follow(renditions_Sharer_withdraw(&model.sharer, &ticket));
    } else if (choice < 13) {
      uint32_t size = 1 + rand_r(&seed) % 4;
      renditions_Rendition wanted = whole(photo(rand_r(&seed) % 6), 3 * size, 2 * size);
      // A mark on a derived picture is the one job that can come while the originals stay open.
      if (worker->has_job && !is_decode(&worker->render)) wanted = worker->render.job.rendition;
      if (rand_r(&seed) % 2) wanted = marked(wanted, 1);
      if (server_request(&server, ticket, wanted)) follow(renditions_Sharer_request(&model.sharer, &ticket, &wanted).ok);
    } else if (worker->has_job) {
      end_and_follow(worker, rand_r(&seed) % 4 == 0);
    } else {
      uint32_t open = 0;
      for (int i = 0; i < WORKERS; i++) open += workers[i].has_job && is_decode(&workers[i].render);
      bool has_room = limit == 0 || open < limit, is_held_back = false;
      for (int i = 0; i < model.size; i++) is_held_back |= !has_room && is_decode(&model.jobs[i]);

      int64_t job = begin(worker);
      EXPECT(job == next_job(has_room));
      forget_job(job);
      times_held_back += is_held_back;
      derived_despite_that += is_held_back && job;
    }
  }

  EXPECT(limit == 0 || (times_held_back > derived_despite_that && derived_despite_that > 0));
  for (int i = 0; i < WORKERS; i++) {
    if (workers[i].has_job) end_and_follow(&workers[i], false);
  }
  server_close(&server);
  renditions_drop_Sharer(&model.sharer);
}

int main(void) {
  for (uint32_t limit = 0; limit <= 3; limit++) test_workers_begin_the_right_jobs(limit);
  test_scrolling_keeps_to_the_limit();
  test_a_decode_waits_for_a_canceled_one_to_stop(false);
  test_a_decode_waits_for_a_canceled_one_to_stop(true);
  test_a_derived_job_goes_past_a_decode_that_is_held();
  test_a_marked_gallery_is_sent_as_it_is_made(0);
  test_a_marked_gallery_is_sent_as_it_is_made(LIMIT);
}
