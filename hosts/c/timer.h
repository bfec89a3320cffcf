// Limits the processor time that a crowd may take. The scripts' own timeouts are for a whole
// program, and also stop one that's stuck waiting.
#ifndef TIMER_H
#define TIMER_H

#include <signal.h>
#include <string.h>
#include <sys/time.h>
#include <time.h>
#include <unistd.h>
#include "expect.h"

static struct { clock_t started; char complaint[200]; } timer;

static inline void give_up(int signal) {
  (void)!write(STDERR_FILENO, timer.complaint, strlen(timer.complaint));
  _exit(128 + signal);
}

// Ends the program, unless `stop_timer` is called within this many seconds.
static inline void start_timer(const char *name, double seconds) {
  long micros = seconds * 1e6;
  struct itimerval limit = {.it_value = {micros / 1000000, micros % 1000000}};
  snprintf(timer.complaint, sizeof timer.complaint, "failed: %s: out of time after %.2f s\n", name, seconds);
  timer.started = clock();
  signal(SIGPROF, give_up);
  EXPECT(micros > 0 && setitimer(ITIMER_PROF, &limit, NULL) == 0);
}

// Returns how many seconds were taken.
static inline double stop_timer(void) {
  EXPECT(setitimer(ITIMER_PROF, &(struct itimerval){0}, NULL) == 0);
  return (double)(clock() - timer.started) / CLOCKS_PER_SEC;
}

#endif
