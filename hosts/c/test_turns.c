// Checks that a turn doesn't have to go through all of its photo's queued requests.
#include <time.h>
#include "crowd.h"

// The largest crowds take a few seconds of processor time, or minutes if it does.
enum { LIMIT = 4, CROWD = 500000, CPU_SECONDS = 30 };

static clock_t started, time_limit;

static void start(clock_t limit) {
  open_sharer(LIMIT);
  started = clock();
  time_limit = limit;
}

static void check_the_time(long calls) {
  if (calls % 256 == 0) EXPECT(clock() - started < time_limit);
}

static void render_all(void) {
  for (int64_t job = 1; job <= tally.last_job; job++) {
    render(job);
    check_the_time(job);
  }
}

static void withdraw_oldest_first(long requests) {
  for (long i = 0; i < requests; i++) {
    withdraw(1, i);
    check_the_time(i);
  }
}

static void finish(const char *name) {
  renditions_drop_Sharer(&sharer);
  printf("%s: %.2f s\n", name, (double)(clock() - started) / CLOCKS_PER_SEC);
}

static const renditions_Photo heron = {1, 6000, 4000};

static renditions_Rendition unscaled(renditions_Photo photo, renditions_Crop crop) {
  return cropped(photo, crop, crop.width, crop.height);
}

static renditions_Rendition crop_or_tile(uint32_t i, bool is_retry) {
  if (is_retry) return unscaled(heron, (renditions_Crop){i % 4000, i / 4000, 1920, 1080});
  return unscaled(heron, (renditions_Crop){i % 4000, 3000 + i / 4000, 256, 256});
}

static renditions_Rendition size(uint32_t i, bool is_retry) {
  return whole(heron, 100 + i % 2000, (is_retry ? 100 : 1000) + i / 2000);
}

static renditions_Rendition turned(renditions_Rendition it, bool is_turned) {
  renditions_Photo photo = {it.photo.id, it.photo.height, it.photo.width};
  renditions_Crop crop = {it.crop.y, it.crop.x, it.crop.height, it.crop.width};
  return is_turned ? cropped(photo, crop, it.height, it.width) : it;
}

static void test_behind_retries(const char *name, renditions_Rendition (*picture)(uint32_t, bool), bool is_turned, bool withdraws) {
  start(CPU_SECONDS * CLOCKS_PER_SEC);
  request(2, 0, turned(whole(heron, 6000, 4000), is_turned));
  for (long i = 0; i < CROWD / 2; i++) request(1, i, turned(picture(i, true), is_turned));
  fail(1);
  for (long i = 0; i < CROWD / 2; i++) request(1, CROWD / 2 + i, turned(picture(i, false), is_turned));

  if (withdraws) withdraw_oldest_first(CROWD);
  else render_all();
  EXPECT(tally.decodes == CROWD / 2 + 2 && waiting() == 0);
  EXPECT((withdraws ? tally.withdrawals : tally.pictures) == CROWD);
  EXPECT(tally.cancels == (withdraws ? CROWD / 2 + 1 : 0));
  printf("%s, %s, ", is_turned ? "portrait" : "landscape", withdraws ? "withdrawn" : "rendered");
  finish(name);
}

int main(void) {
  for (int is_turned = 0; is_turned <= 1; is_turned++) {
    for (int withdraws = 0; withdraws <= 1; withdraws++) {
      test_behind_retries("250,000 tiles behind as many retries", crop_or_tile, is_turned, withdraws);
      test_behind_retries("250,000 sizes behind as many retries", size, is_turned, withdraws);
    }
  }
}
