// Runs large crowds through the toy server, whose lock holds up everyone while a call is slow.
#include <signal.h>
#include <sys/time.h>
#include <unistd.h>
#include "expect.h"
#include "server.h"

// A crowd takes under a second, or many minutes if each call goes through the whole queue.
enum { CROWD = 200000, CPU_SECONDS = 15 };

static Server server;
static long pictures;

static void count_picture(const renditions_Reply *reply, const Picture *picture) {
  EXPECT(reply->answer.kind == renditions_Answer_picture && picture);
  pictures++;
}

static void give_up(int signal) {
  static const char message[] = "failed: a crowd ran out of time\n";
  (void)!write(STDERR_FILENO, message, sizeof message - 1);
  _exit(128 + signal);
}

static void restart_time_limit(void) {
  signal(SIGPROF, give_up);
  EXPECT(setitimer(ITIMER_PROF, &(struct itimerval){.it_value.tv_sec = CPU_SECONDS}, NULL) == 0);
}

static renditions_Rendition thumbnail(uint64_t photo) {
  return (renditions_Rendition){{photo, 60, 40}, {0, 0, 60, 40}, 3, 2, {.kind = renditions_Watermark_unmarked}};
}

static void test_a_long_queue(void) {
  restart_time_limit();
  server_open(&server, count_picture);
  for (uint64_t i = 0; i < CROWD; i++) EXPECT(server_request(&server, (renditions_Ticket){i, 1}, thumbnail(i)));
  while (server_work(&server)) {}
  EXPECT(pictures == CROWD);
  server_close(&server);
}

int main(void) {
  test_a_long_queue();
}
