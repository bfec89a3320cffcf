// Runs large crowds through the library alone, and prints how long each takes.
#include <time.h>
#include "expect.h"
#include "renditions.h"

enum { CROWD = 500000, TILES = 10000, LIMIT = 4 };

static renditions_Sharer sharer;
static long renders, cancels, replies;

static void count(renditions_InstructionList list) {
  for (size_t i = 0; i < list.size; i++) {
    renders += list.data[i].kind == renditions_Instruction_render;
    cancels += list.data[i].kind == renditions_Instruction_cancel;
    replies += list.data[i].kind == renditions_Instruction_reply;
  }
  renditions_drop_InstructionList(&list);
}

static renditions_Rendition square(uint64_t photo, renditions_Crop crop, uint32_t size) {
  return (renditions_Rendition){{photo, 1000000, 1000000}, crop, size, size, {.kind = renditions_Watermark_unmarked}};
}

static void request(uint64_t visitor, uint64_t number, renditions_Rendition wanted) {
  renditions_Ticket ticket = {visitor, number};
  renditions_InstructionListOrMisuse result = renditions_Sharer_request(&sharer, &ticket, &wanted);
  EXPECT(result.kind == renditions_InstructionListOrMisuse_ok);
  count(result.ok);
}

static const renditions_Crop whole = {0, 0, 1000000, 1000000};

static void one_picture(void) {
  for (int i = 0; i < CROWD; i++) request(i, 0, square(1, whole, 100));
  for (int i = 0; i < CROWD; i += 2) count(renditions_Sharer_disconnect(&sharer, i));
}

static void one_source(void) {
  for (int i = 0; i < CROWD; i++) request(1, i, square(1, whole, CROWD - i));
}

// Each marked picture has to find its own twin among all the derived jobs, and starts no other.
static void derived_twins(void) {
  one_source();
  count(renditions_Sharer_finish(&sharer, 1, renditions_Outcome_rendered));
  for (int i = 1; i < CROWD; i++) {
    renditions_Rendition wanted = square(1, whole, CROWD - i);
    wanted.watermark = (renditions_Watermark){renditions_Watermark_mark, .mark = 5};
    request(2, i, wanted);
  }
  EXPECT(renders == CROWD);
}

static void many_photos(void) {
  for (int i = 0; i < CROWD; i++) request(i % 2, i, square(i, whole, 100));
  count(renditions_Sharer_disconnect(&sharer, 0));
}

// This is the slowest case, since each tile is compared with all the others that are running.
static void tiles(void) {
  for (int i = 0; i < TILES; i++) request(1, i, square(1, (renditions_Crop){i % 100 * 256, i / 100 * 256, 256, 256}, 256));
}

static renditions_Rendition tile(int n) {
  return square(1, (renditions_Crop){n % 1000 * 256, n / 1000 * 256, 256, 256}, 256);
}

// 7,919 is a prime, so its multiples reach each number once.
static int scattered(int n) { return (int64_t)n * 7919 % CROWD; }

static void queued_tiles(void) {
  for (int i = 0; i < CROWD; i++) request(i, 0, tile(scattered(i)));
  EXPECT(renditions_Sharer_queued_requests(&sharer) == CROWD - LIMIT);
}

static void queued_photos(void) {
  for (int i = 0; i < CROWD; i++) request(i, 0, square(scattered(i), whole, 100));
  EXPECT(renditions_Sharer_queued_requests(&sharer) == CROWD - LIMIT);
}

static void queued_retries(void) {
  one_source();
  count(renditions_Sharer_finish(&sharer, 1, renditions_Outcome_failed));
  EXPECT(renditions_Sharer_queued_requests(&sharer) == CROWD - 1 - LIMIT);
}

static void queued_leavers(void) {
  queued_photos();
  for (int i = 0; i < CROWD; i++) {
    if (scattered(i) >= LIMIT) count(renditions_Sharer_disconnect(&sharer, scattered(i)));
  }
}

static renditions_Rendition even_tile(int n) { return tile(scattered(2 * n)); }
static renditions_Rendition odd_tile(int n) { return tile(scattered(2 * n + 1)); }
static renditions_Rendition small_size(int n) { return square(1, whole, 1 + n); }
static renditions_Rendition large_size(int n) { return square(1, whole, CROWD - n); }

// Each retry's decode has to look among the photo's other queued requests, and can serve none.
static void mix(renditions_Rendition (*retry)(int), renditions_Rendition (*other)(int)) {
  request(0, 0, square(1, whole, whole.width));
  for (int i = 0; i < CROWD / 2; i++) request(1, i, retry(i));
  count(renditions_Sharer_finish(&sharer, 1, renditions_Outcome_failed));
  for (int i = 0; i < CROWD / 2; i++) request(2, i, other(i));
  EXPECT(renditions_Sharer_queued_requests(&sharer) == CROWD - LIMIT);
}

static void tiles_behind_tiles(void) { mix(even_tile, odd_tile); }
static void tiles_behind_sizes(void) { mix(small_size, odd_tile); }
static void sizes_behind_tiles(void) { mix(even_tile, large_size); }
static void sizes_behind_sizes(void) { mix(small_size, large_size); }

static void withdraw(uint64_t visitor, uint64_t number) {
  count(renditions_Sharer_withdraw(&sharer, &(renditions_Ticket){visitor, number}));
}

static renditions_Rendition nth_photo(int n) { return square(n, whole, 100); }
static renditions_Rendition one_tile(int n) { (void)n; return tile(0); }

// One visitor's requests all queue behind another's, and are withdrawn in no order.
static void withdraw_from_the_queue(renditions_Rendition (*wanted)(int)) {
  for (int i = 0; i < LIMIT; i++) request(0, i, nth_photo(CROWD + i));
  for (int i = 0; i < CROWD; i++) request(1, i, wanted(i));
  EXPECT(renditions_Sharer_queued_requests(&sharer) == CROWD);
  for (int i = 0; i < CROWD; i++) withdraw(1, scattered(i));
}

static void withdrawn_photos(void) { withdraw_from_the_queue(nth_photo); }
static void withdrawn_tiles(void) { withdraw_from_the_queue(tile); }
static void withdrawn_copies(void) { withdraw_from_the_queue(one_tile); }

// Taken oldest first, each withdrawal cancels a decode and starts the next.
static void withdrawn_in_turn(void) {
  for (int i = 0; i < CROWD; i++) request(1, i, nth_photo(i));
  for (int i = 0; i < CROWD; i++) withdraw(1, i);
}

static void withdrawn_retries(void) {
  queued_retries();
  for (int i = CROWD - 1; i > 0; i--) withdraw(1, i);
}

static void withdrawn_from_one_source(void) {
  one_source();
  for (int i = 0; i < CROWD; i++) withdraw(1, i);
}

static void run(const char *name, uint32_t limit, void (*arrive)(void), long want_renders, long want_cancels, long want_replies) {
  clock_t start = clock();
  renders = cancels = replies = 0;
  if (limit) renditions_Sharer_with_limit(limit, &sharer);
  else renditions_Sharer_new(&sharer);
  arrive();
  for (long job = 1; job <= renders; job++) count(renditions_Sharer_finish(&sharer, job, renditions_Outcome_rendered));

  EXPECT(renders == want_renders && cancels == want_cancels && replies == want_replies);
  EXPECT(renditions_Sharer_running_jobs(&sharer) == 0 && renditions_Sharer_waiting_requests(&sharer) == 0);
  renditions_drop_Sharer(&sharer);
  printf("%s: %.2f s\n", name, (double)(clock() - start) / CLOCKS_PER_SEC);
}

int main(void) {
  run("500,000 visitors want one picture", 0, one_picture, 1, 0, CROWD / 2);
  run("500,000 sizes are chained onto one", 0, one_source, CROWD, 0, CROWD);
  run("500,000 marks wait for derived twins", 0, derived_twins, 2 * CROWD - 1, 0, 2 * CROWD - 1);
  run("500,000 photos render at once", 0, many_photos, CROWD, CROWD / 2, CROWD / 2);
  run("10,000 tiles of one photo render at once", 0, tiles, TILES, 0, TILES);
  run("500,000 tiles of one photo queue", LIMIT, queued_tiles, CROWD + 1, 0, CROWD);
  run("500,000 photos queue", LIMIT, queued_photos, CROWD, 0, CROWD);
  run("500,000 retries queue", LIMIT, queued_retries, CROWD, 0, CROWD);
  run("500,000 visitors leave the queue", LIMIT, queued_leavers, LIMIT, 0, LIMIT);
  run("250,000 tiles queue behind as many retried tiles", LIMIT, tiles_behind_tiles, CROWD + 2, 0, CROWD + 1);
  run("250,000 tiles queue behind as many retried sizes", LIMIT, tiles_behind_sizes, CROWD + 2, 0, CROWD + 1);
  run("250,000 sizes queue behind as many retried tiles", LIMIT, sizes_behind_tiles, CROWD + 1, 0, CROWD + 1);
  run("250,000 sizes queue behind as many retried sizes", LIMIT, sizes_behind_sizes, CROWD + 1, 0, CROWD + 1);
  run("500,000 queued photos are withdrawn", LIMIT, withdrawn_photos, LIMIT, 0, CROWD + LIMIT);
  run("500,000 queued tiles are withdrawn", LIMIT, withdrawn_tiles, LIMIT, 0, CROWD + LIMIT);
  run("500,000 queued requests for one picture are withdrawn", LIMIT, withdrawn_copies, LIMIT, 0, CROWD + LIMIT);
  run("500,000 photos are withdrawn as their turns come", LIMIT, withdrawn_in_turn, CROWD, CROWD, CROWD);
  run("500,000 retries are withdrawn", LIMIT, withdrawn_retries, 1 + LIMIT, LIMIT, CROWD);
  run("500,000 sizes are withdrawn from one source", 0, withdrawn_from_one_source, 1, 1, CROWD);
}
