// Runs large crowds through the library alone, and prints how long each takes.
#include "crowd.h"
#include "timer.h"

enum { CROWD = 500000, TILES = 10000, LIMIT = 4, CPU_SECONDS = 30 };

static const renditions_Photo panorama = {1, 1000000, 1000000};

static renditions_Rendition square(uint32_t side) { return whole(panorama, side, side); }
static renditions_Rendition nth_photo(int n) { return whole((renditions_Photo){n, panorama.width, panorama.height}, 100, 100); }
static renditions_Rendition tile_at(int column, int row) { return unscaled(panorama, (renditions_Crop){column * 256, row * 256, 256, 256}); }
static renditions_Rendition tile(int n) { return tile_at(n % 1000, n / 1000); }

static void one_picture(void) {
  for (int i = 0; i < CROWD; i++) request(i, 0, square(100));
  for (int i = 0; i < CROWD; i += 2) disconnect(i);
}

static void one_source(void) {
  for (int i = 0; i < CROWD; i++) request(1, i, square(CROWD - i));
}

// Each marked picture has to find its own twin among all the derived jobs, and starts no other.
static void derived_twins(void) {
  one_source();
  render(1);
  for (int i = 1; i < CROWD; i++) request(2, i, marked(square(CROWD - i), 5));
  EXPECT(tally.last_job == CROWD);
}

static void many_photos(void) {
  for (int i = 0; i < CROWD; i++) request(i % 2, i, nth_photo(i));
  disconnect(0);
}

// This is the slowest case, since each tile is compared with all the others that are running.
static void tiles(void) {
  for (int i = 0; i < TILES; i++) request(1, i, tile_at(i % 100, i / 100));
}

static void queued_tiles(void) {
  for (int i = 0; i < CROWD; i++) request(i, 0, tile(scattered(i, CROWD)));
  EXPECT(queued() == CROWD - LIMIT);
}

static void queued_photos(void) {
  for (int i = 0; i < CROWD; i++) request(i, 0, nth_photo(scattered(i, CROWD)));
  EXPECT(queued() == CROWD - LIMIT);
}

static void queued_retries(void) {
  one_source();
  fail(1);
  EXPECT(queued() == CROWD - 1 - LIMIT);
}

static void queued_leavers(void) {
  queued_photos();
  for (int i = 0; i < CROWD; i++) {
    if (scattered(i, CROWD) >= LIMIT) disconnect(scattered(i, CROWD));
  }
}

static renditions_Rendition even_tile(int n) { return tile(scattered(2 * n, CROWD)); }
static renditions_Rendition odd_tile(int n) { return tile(scattered(2 * n + 1, CROWD)); }
static renditions_Rendition small_size(int n) { return square(1 + n); }
static renditions_Rendition large_size(int n) { return square(CROWD - n); }

// Each retry's decode has to look among the photo's other queued requests, and can serve none.
static void behind_retries(NthPicture *retry, NthPicture *other) {
  queue_behind_retries(panorama, CROWD, retry, other);
  EXPECT(queued() == CROWD - LIMIT);
}

static void tiles_behind_tiles(void) { behind_retries(even_tile, odd_tile); }
static void tiles_behind_sizes(void) { behind_retries(small_size, odd_tile); }
static void sizes_behind_tiles(void) { behind_retries(even_tile, large_size); }
static void sizes_behind_sizes(void) { behind_retries(small_size, large_size); }

static renditions_Rendition one_tile(int n) { (void)n; return tile(0); }

// One visitor's requests all queue behind another's, and are withdrawn in no order.
static void withdraw_from_the_queue(NthPicture *wanted) {
  for (int i = 0; i < LIMIT; i++) request(0, i, nth_photo(CROWD + i));
  for (int i = 0; i < CROWD; i++) request(1, i, wanted(i));
  EXPECT(queued() == CROWD);
  for (int i = 0; i < CROWD; i++) withdraw(1, scattered(i, CROWD));
}

static void withdrawn_photos(void) { withdraw_from_the_queue(nth_photo); }
static void withdrawn_tiles(void) { withdraw_from_the_queue(tile); }
static void withdrawn_copies(void) { withdraw_from_the_queue(one_tile); }

// Taken oldest first, each withdrawal cancels a decode and starts the next.
static void withdrawn_in_turn(void) {
  for (int i = 0; i < CROWD; i++) request(1, i, nth_photo(i));
  for (int i = 0; i < CROWD; i++) withdraw(1, i);
}

static void withdrawn_retries(void) {
  queued_retries();
  for (int i = CROWD - 1; i > 0; i--) withdraw(1, i);
}

static void withdrawn_from_one_source(void) {
  one_source();
  for (int i = 0; i < CROWD; i++) withdraw(1, i);
}

static void run(const char *name, uint32_t limit, void (*arrive)(void), long want_renders, long want_cancels, long want_replies) {
  start_timer(name, CPU_SECONDS);
  open_sharer(limit);
  arrive();
  render_all();

  EXPECT(tally.last_job == want_renders && tally.cancels == want_cancels && tally.replies == want_replies);
  EXPECT(running() == 0 && waiting() == 0);
  renditions_drop_Sharer(&sharer);
  printf("%s: %.2f s\n", name, stop_timer());
}

int main(void) {
  run("500,000 visitors want one picture", 0, one_picture, 1, 0, CROWD / 2);
  run("500,000 sizes are chained onto one", 0, one_source, CROWD, 0, CROWD);
  run("500,000 marks wait for derived twins", 0, derived_twins, 2 * CROWD - 1, 0, 2 * CROWD - 1);
  run("500,000 photos render at once", 0, many_photos, CROWD, CROWD / 2, CROWD / 2);
  run("10,000 tiles of one photo render at once", 0, tiles, TILES, 0, TILES);
  run("500,000 tiles of one photo queue", LIMIT, queued_tiles, CROWD + 1, 0, CROWD);
  run("500,000 photos queue", LIMIT, queued_photos, CROWD, 0, CROWD);
  run("500,000 retries queue", LIMIT, queued_retries, CROWD, 0, CROWD);
  run("500,000 visitors leave the queue", LIMIT, queued_leavers, LIMIT, 0, LIMIT);
  run("250,000 tiles queue behind as many retried tiles", LIMIT, tiles_behind_tiles, CROWD + 2, 0, CROWD + 1);
  run("250,000 tiles queue behind as many retried sizes", LIMIT, tiles_behind_sizes, CROWD + 2, 0, CROWD + 1);
  run("250,000 sizes queue behind as many retried tiles", LIMIT, sizes_behind_tiles, CROWD + 1, 0, CROWD + 1);
  run("250,000 sizes queue behind as many retried sizes", LIMIT, sizes_behind_sizes, CROWD + 1, 0, CROWD + 1);
  run("500,000 queued photos are withdrawn", LIMIT, withdrawn_photos, LIMIT, 0, CROWD + LIMIT);
  run("500,000 queued tiles are withdrawn", LIMIT, withdrawn_tiles, LIMIT, 0, CROWD + LIMIT);
  run("500,000 queued requests for one picture are withdrawn", LIMIT, withdrawn_copies, LIMIT, 0, CROWD + LIMIT);
  run("500,000 photos are withdrawn as their turns come", LIMIT, withdrawn_in_turn, CROWD, CROWD, CROWD);
  run("500,000 retries are withdrawn", LIMIT, withdrawn_retries, 1 + LIMIT, LIMIT, CROWD);
  run("500,000 sizes are withdrawn from one source", 0, withdrawn_from_one_source, 1, 1, CROWD);
}
