// Runs large crowds through the toy server, whose lock holds up everyone while a call is slow.
#include "timer.h"
#include "visitors.h"

// A crowd takes under a second, or many minutes if each call goes through the whole queue.
enum { CROWD = 200000, CPU_SECONDS = 15 };

static long pictures;

static void count_picture(const renditions_Reply *reply, const Picture *picture) {
  EXPECT(reply->answer.kind == renditions_Answer_picture && picture);
  pictures++;
}

// In each crowd, every visitor's picture needs a job of its own.
typedef enum { A_PHOTO_EACH, A_MARK_EACH, CROWDS } Crowd;

static renditions_Rendition thumbnail(uint64_t id) { return whole((renditions_Photo){id, 60, 40}, 3, 2); }

static void test_crowd(Crowd crowd, long leavers, Order order) {
  start_timer(crowd == A_PHOTO_EACH ? "a photo each" : "a mark each", CPU_SECONDS);
  pictures = 0;
  server_open(&server, 0, count_picture);
  for (uint64_t i = 0; i < CROWD; i++) request(i, 1, crowd == A_PHOTO_EACH ? thumbnail(i) : marked(thumbnail(1), i));
  if (crowd == A_MARK_EACH) EXPECT(server_work(&server));  // The twin's end queues all the marks.

  long jobs = 0;
  for (long n = 0; n < leavers; n++) server_disconnect(&server, nth_in(order, n, CROWD));
  while (server_work(&server)) jobs++;

  EXPECT(server.canceled == leavers && jobs == CROWD - leavers && pictures == jobs);
  server_close(&server);
  stop_timer();
}

int main(void) {
  for (Crowd crowd = 0; crowd < CROWDS; crowd++) {
    test_crowd(crowd, 0, FORWARD);
    for (Order order = 0; order < ORDERS; order++) test_crowd(crowd, CROWD * 3 / 4, order);
  }
}
