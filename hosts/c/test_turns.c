// Checks that a turn doesn't have to go through all of its photo's queued requests.
#include "crowd.h"
#include "timer.h"

// The largest crowds take a few seconds of processor time, or minutes if each turn does that.
enum { LIMIT = 4, CROWD = 500000, CPU_SECONDS = 30 };

static void open_timed_sharer(const char *name, double seconds) {
  open_sharer(LIMIT);
  start_timer(name, seconds);
}

// Returns the seconds of processor time that were taken while it was open.
static double close_timed_sharer(void) {
  renditions_drop_Sharer(&sharer);
  return stop_timer();
}

static void withdraw_oldest_first(long requests) {
  for (long i = 0; i < requests; i++) withdraw(1, i);
}

// The large crowds behind retries are each tried a second time, with across and down swapped.
static bool is_portrait;

static renditions_Rendition oriented(renditions_Rendition it) {
  renditions_Photo original = {it.photo.id, it.photo.height, it.photo.width};
  renditions_Crop crop = {it.crop.y, it.crop.x, it.crop.height, it.crop.width};
  return is_portrait ? cropped(original, crop, it.height, it.width) : it;
}

static renditions_Rendition upper_crop(int n) { return oriented(unscaled(photo(1), (renditions_Crop){n % 4000, n / 4000, 1920, 1080})); }
static renditions_Rendition lower_tile(int n) { return oriented(unscaled(photo(1), (renditions_Crop){n % 4000, 3000 + n / 4000, 256, 256})); }
static renditions_Rendition short_size(int n) { return oriented(whole(photo(1), 100 + n % 2000, 100 + n / 2000)); }
static renditions_Rendition tall_size(int n) { return oriented(whole(photo(1), 100 + n % 2000, 1000 + n / 2000)); }

static void test_behind_retries(const char *name, NthPicture *retry, NthPicture *other, bool withdraws) {
  open_timed_sharer(name, CPU_SECONDS);
  queue_behind_retries(retry(0).photo, CROWD, retry, other);

  if (withdraws) withdraw_oldest_first(CROWD);
  else render_all();
  EXPECT(tally.decodes == CROWD / 2 + 2 && waiting() == 0);
  EXPECT((withdraws ? tally.withdrawals : tally.pictures) == CROWD);
  EXPECT(tally.cancels == (withdraws ? CROWD / 2 + 1 : 0));
  printf("%s, %s, %s: %.2f s\n", is_portrait ? "portrait" : "landscape", withdraws ? "withdrawn" : "rendered", name,
         close_timed_sharer());
}

// Job 2 is then deriving all of the photo at half size, for visitor 2.
static void derive_half_size(renditions_Photo original) {
  request(2, 0, whole(original, original.width, original.height));
  request(2, 1, whole(original, original.width / 2, original.height / 2));
  render(1);
}

static long distance_from_center(int tile) {
  long x = 2 * (tile % 1000) - 999, y = 2 * (tile / 1000) - 499;
  return x * x + y * y;
}

static int compare_distances(const void *a, const void *b) {
  return distance_from_center(*(const int *)a) - distance_from_center(*(const int *)b);
}

static void test_a_zoomed_view_is_withdrawn(void) {
  static int tiles[CROWD];
  for (int i = 0; i < CROWD; i++) tiles[i] = i;
  qsort(tiles, CROWD, sizeof *tiles, compare_distances);

  const char *name = "500,000 tiles are withdrawn while their cover is being derived";
  renditions_Photo original = {1, 32000, 16000};
  open_timed_sharer(name, CPU_SECONDS);
  derive_half_size(original);
  for (long i = 0; i < CROWD; i++) {
    request(1, i, cropped(original, (renditions_Crop){tiles[i] % 1000 * 32, tiles[i] / 1000 * 32, 32, 32}, 16, 16));
  }

  withdraw_oldest_first(CROWD);
  EXPECT(tally.withdrawals == CROWD && running() == 1 && waiting() == 1);
  render(2);
  EXPECT(tally.pictures == 2 && waiting() == 0);
  printf("%s: %.2f s\n", name, close_timed_sharer());
}

// The drawn crowds are smaller, and are timed against one in which no two requests share a photo.
enum { DRAWN = 60000, TIMES_AS_LONG = 10 };

static const renditions_Photo panorama = {1, 1000000, 1000000};
static unsigned seed;

static uint32_t between(uint32_t low, uint32_t high) { return low + rand_r(&seed) % (high - low); }

// That one is timed afresh for each, since the machine's load changes.
static void open_for_a_drawn_crowd(const char *name) {
  open_timed_sharer("a crowd that shares nothing", CPU_SECONDS);
  for (long i = 0; i < DRAWN; i++) request(1, i, whole(photo(i), 600, 400));
  render_all();
  double seconds = close_timed_sharer();
  open_timed_sharer(name, TIMES_AS_LONG * seconds);
}

// The retries are near the middle of the photo, at about a tenth of its resolution.
static renditions_Rendition drawn_retry(int n) {
  (void)n;
  renditions_Crop crop = {between(400000, 410000), between(400000, 410000), 100000, 100000};
  return cropped(panorama, crop, between(9000, 10000), between(9000, 10000));
}

// Each of these is a reason why no retry can make a picture, though all else about it would suit.
typedef enum { LEFT, ABOVE, RIGHT, BELOW, TOO_WIDE, TOO_TALL, MISSES } Miss;

static renditions_Rendition drawn_miss(Miss miss, bool are_tiles) {
  renditions_Crop crop = {410000, 410000, 80000, 80000};
  uint32_t width = between(1, 7000), height = between(1, 7000);
  if (are_tiles) {
    crop = (renditions_Crop){between(410000, 490000), between(410000, 490000), 1000, 1000};
    width = height = 80;
  }

  uint32_t *start = miss == LEFT || miss == RIGHT ? &crop.x : &crop.y;
  if (miss == LEFT || miss == ABOVE) *start -= 90000;
  if (miss == RIGHT || miss == BELOW) *start += 100000;
  if (miss == TOO_WIDE) width += crop.width / 10;
  if (miss == TOO_TALL) height += crop.height / 10;
  return cropped(panorama, crop, width, height);
}

// `misses` has a bit for each reason that's used. Half of the requests arrive between the turns.
static void test_drawn_behind_retries(unsigned misses, bool are_tiles) {
  open_for_a_drawn_crowd(__func__);
  make_retries(panorama, DRAWN / 2, drawn_retry);

  int64_t job = 1;
  for (long i = 0; i < DRAWN / 2; i++) {
    Miss miss;
    do miss = between(0, MISSES); while (!(misses >> miss & 1));
    request(1, DRAWN / 2 + i, drawn_miss(miss, are_tiles));
    if (i >= DRAWN / 4) render(++job);
  }

  if (between(0, 2)) withdraw_oldest_first(DRAWN);
  else render_all();
  EXPECT(tally.pictures + tally.withdrawals == DRAWN && tally.decodes == DRAWN / 2 + 2);
  close_timed_sharer();
}

static void request_two_corners(uint64_t visitor) {
  request(visitor, 0, cropped(panorama, (renditions_Crop){0, 0, 2, 2}, 1, 1));
  request(visitor, 1, cropped(panorama, (renditions_Crop){panorama.width - 2, panorama.height - 2, 2, 2}, 1, 1));
}

// Two corners alone make the cover the derived job's picture, and those are asked for anew at each
// turn. So neither a cover that's remembered nor the requests that set it would last.
static void test_drawn_under_a_derived_cover(uint32_t sizes, bool withdraws) {
  enum { TILES = DRAWN / 2 };
  open_for_a_drawn_crowd(__func__);
  derive_half_size(panorama);
  for (long i = 0; i < TILES; i++) {
    long cell = 1 + scattered(i, TILES);
    renditions_Crop crop = {cell % 200 * 4000, cell / 200 * 4000, 1000 + between(0, sizes), 1000 + between(0, sizes)};
    request(1, i, cropped(panorama, crop, 1 + between(0, sizes), 1 + between(0, sizes)));
  }

  request_two_corners(3);
  for (long i = 0; i < TILES - LIMIT; i++) {
    request_two_corners(4 + i);
    disconnect(3 + i);
    if (withdraws) withdraw(1, i);
    else render(3 + i);
  }

  EXPECT(tally.decodes == 1 + TILES && queued() == 2);
  close_timed_sharer();
}

int main(void) {
  for (int withdraws = 0; withdraws <= 1; withdraws++) {
    test_drawn_under_a_derived_cover(1, withdraws);
    test_drawn_under_a_derived_cover(400, withdraws);
  }

  for (int are_tiles = 0; are_tiles <= 1; are_tiles++) {
    for (Miss miss = 0; miss < MISSES; miss++) test_drawn_behind_retries(1 << miss, are_tiles);
    for (int n = 0; n < 4; n++) test_drawn_behind_retries(between(1, 1 << MISSES), are_tiles);
    test_drawn_behind_retries((1 << MISSES) - 1, are_tiles);
  }

  for (int pass = 0; pass <= 1; pass++) {
    is_portrait = pass;
    for (int withdraws = 0; withdraws <= 1; withdraws++) {
      test_behind_retries("250,000 tiles behind as many retries", upper_crop, lower_tile, withdraws);
      test_behind_retries("250,000 sizes behind as many retries", short_size, tall_size, withdraws);
    }
  }

  test_a_zoomed_view_is_withdrawn();
}
