// Checks the sharer's memory when crowds come one after another, and each leaves a few requests.
// The argument is how many crowds come.
#include <malloc.h>
#include "crowd.h"

enum { LIMIT = 4, CROWD = 10000 };

static long heap_in_use(void) {
  struct mallinfo2 info = mallinfo2();
  return info.uordblks + info.hblkhd;
}

static renditions_Photo photo(uint64_t id) { return (renditions_Photo){id, 6000, 4000}; }
static renditions_Rendition preview(uint64_t id) { return whole(photo(id), 600, 400); }

static void open_busy_sharer(void) {
  open_sharer(LIMIT);
  for (int i = 0; i < LIMIT; i++) request(0, i, preview(UINT64_MAX - i));
}

static void close_under_30_mb(const char *name) {
  printf("%s: %.1f MB\n", name, heap_in_use() / 1e6);
  EXPECT(heap_in_use() < 30000000);
  renditions_drop_Sharer(&sharer);
}

static void test_pages_are_withdrawn(long visitors, long kept) {
  open_busy_sharer();
  for (long visitor = 1; visitor <= visitors; visitor++) {
    for (long i = 0; i < CROWD; i++) request(visitor, i, preview(i));
    for (long i = CROWD - kept - 1; i >= 0; i--) withdraw(visitor, i);
  }
  EXPECT(waiting() == visitors * kept + LIMIT && queued() == visitors * kept);
  close_under_30_mb("long pages are withdrawn");
}

static void test_pages_are_rendered(long visitors) {
  open_sharer(0);
  for (long visitor = 1; visitor <= visitors; visitor++) {
    int64_t first = tally.last_job + 1;
    for (long i = 0; i < CROWD; i++) request(visitor, i, preview(i));
    for (long i = 0; i < CROWD - 12; i++) render(first + i);
  }
  EXPECT(waiting() == visitors * 12 && running() == 12);
  close_under_30_mb("long pages are rendered");
}

static void test_crowds_disconnect(long photos) {
  open_sharer(0);
  for (long id = 0; id < photos; id++) {
    for (long i = 0; i < CROWD; i++) request(id * CROWD + i, 0, preview(id));
    for (long i = 0; i < CROWD - 12; i++) disconnect(id * CROWD + i);
  }
  EXPECT(waiting() == photos * 12 && running() == photos);
  close_under_30_mb("crowds share a picture and disconnect");
}

int main(int argc, char **argv) {
  EXPECT(argc == 2);
  long crowds = atol(argv[1]);
  test_pages_are_withdrawn(crowds, 12);
  test_pages_are_withdrawn(2 * crowds, 1);
  test_pages_are_rendered(crowds);
  test_crowds_disconnect(crowds);
}
