// Runs large crowds through the toy server, whose lock holds up everyone while a call is slow.
#include "expect.h"
#include "server.h"
#include "timer.h"

// A crowd takes under a second, or many minutes if each call goes through the whole queue.
enum { CROWD = 200000, CPU_SECONDS = 15 };

static Server server;
static long pictures;

static void count_picture(const renditions_Reply *reply, const Picture *picture) {
  EXPECT(reply->answer.kind == renditions_Answer_picture && picture);
  pictures++;
}

// In each crowd, every visitor's picture needs a job of its own.
typedef enum { A_PHOTO_EACH, A_MARK_EACH, CROWDS } Crowd;
typedef enum { NOBODY, OLDEST_FIRST, NEWEST_FIRST, SCATTERED, DEPARTURES } Departure;

static renditions_Rendition thumbnail(Crowd crowd, uint64_t visitor) {
  renditions_Rendition wanted = {{1, 60, 40}, {0, 0, 60, 40}, 3, 2, {.kind = renditions_Watermark_unmarked}};
  if (crowd == A_PHOTO_EACH) wanted.photo.id = visitor;
  else wanted.watermark = (renditions_Watermark){renditions_Watermark_mark, .mark = visitor};
  return wanted;
}

// Returns the nth visitor to leave. 7,919 is a prime, so its multiples reach each visitor once.
static uint64_t leaver(Departure departure, uint64_t n) {
  return departure == OLDEST_FIRST ? n : departure == NEWEST_FIRST ? CROWD - 1 - n : n * 7919 % CROWD;
}

static void test_crowd(Crowd crowd, Departure departure) {
  start_timer(crowd == A_PHOTO_EACH ? "a photo each" : "a mark each", CPU_SECONDS);
  pictures = 0;
  server_open(&server, 0, count_picture);
  for (uint64_t i = 0; i < CROWD; i++) EXPECT(server_request(&server, (renditions_Ticket){i, 1}, thumbnail(crowd, i)));
  if (crowd == A_MARK_EACH) EXPECT(server_work(&server));  // The twin's end queues all the marks.

  long leavers = departure == NOBODY ? 0 : CROWD * 3 / 4, jobs = 0;
  for (long n = 0; n < leavers; n++) server_disconnect(&server, leaver(departure, n));
  while (server_work(&server)) jobs++;

  EXPECT(server.canceled == leavers && jobs == CROWD - leavers && pictures == jobs);
  server_close(&server);
  stop_timer();
}

int main(void) {
  for (Crowd crowd = 0; crowd < CROWDS; crowd++) {
    for (Departure departure = 0; departure < DEPARTURES; departure++) test_crowd(crowd, departure);
  }
}
