// Checks the sharer's memory when crowds come one after another, and each leaves a few requests.
// The argument is how many crowds come.
#include <malloc.h>
#include "crowd.h"

enum { LIMIT = 4, CROWD = 10000 };

static long heap_in_use(void) {
  struct mallinfo2 info = mallinfo2();
  return info.uordblks + info.hblkhd;
}

static renditions_Rendition preview(uint64_t id) { return whole(photo(id), 600, 400); }

static void open_busy_sharer(void) {
  open_sharer(LIMIT);
  for (int i = 0; i < LIMIT; i++) request(0, i, preview(UINT64_MAX - i));
}

static void close_under_30_mb(const char *name) {
  printf("%s: %.1f MB\n", name, heap_in_use() / 1e6);
  EXPECT(heap_in_use() < 30000000);
  renditions_drop_Sharer(&sharer);
}

static void test_pages_are_withdrawn(long visitors, long kept) {
  open_busy_sharer();
  for (long visitor = 1; visitor <= visitors; visitor++) {
    for (long i = 0; i < CROWD; i++) request(visitor, i, preview(i));
    for (long i = CROWD - kept - 1; i >= 0; i--) withdraw(visitor, i);
  }
  EXPECT(waiting() == visitors * kept + LIMIT && queued() == visitors * kept);
  close_under_30_mb("long pages are withdrawn");
}

static void test_pages_are_rendered(long visitors) {
  open_sharer(0);
  for (long visitor = 1; visitor <= visitors; visitor++) {
    int64_t first = tally.last_job + 1;
    for (long i = 0; i < CROWD; i++) request(visitor, i, preview(i));
    for (long i = 0; i < CROWD - 12; i++) render(first + i);
  }
  EXPECT(waiting() == visitors * 12 && running() == 12);
  close_under_30_mb("long pages are rendered");
}

static void test_crowds_disconnect(long photos) {
  open_sharer(0);
  for (long id = 0; id < photos; id++) {
    for (long i = 0; i < CROWD; i++) request(id * CROWD + i, 0, preview(id));
    for (long i = 0; i < CROWD - 12; i++) disconnect(id * CROWD + i);
  }
  EXPECT(waiting() == photos * 12 && running() == photos);
  close_under_30_mb("crowds share a picture and disconnect");
}

// What all of a crowd's requests have in common, and how most of them end.
enum { SAME_VISITOR = 1, SAME_PHOTO = 2, SAME_CROP = 4, ENLARGED = 8, LIKENESSES = 16 };
typedef enum { WITHDRAWN, DISCONNECTED, JOB_ENDED, FATES } Fate;

// Whatever has come and gone, each request that has waited at once accounts for 2 KB at most.
static void test_memory_follows_the_most_waiting(uint32_t limit, int likeness, Fate fate, long crowds) {
  enum { MOST = 1000, BYTES_EACH = 2048 };
  unsigned seed = likeness * FATES + fate;
  long heap_before = heap_in_use();
  if (limit) open_busy_sharer();
  else open_sharer(0);

  for (long crowd = 1; crowd <= crowds; crowd++) {
    struct { uint64_t visitor; int64_t job; } members[MOST];
    int size = MOST / 2 + rand_r(&seed) % (MOST / 2), kept = 1 + rand_r(&seed) % 3;
    for (int i = 0; i < size; i++) {
      renditions_Crop crop = {likeness & SAME_CROP ? 0 : i, 0, 256, 256};
      uint32_t side = likeness & ENLARGED ? 512 : 128;
      int64_t last_job = tally.last_job;
      members[i].visitor = crowd * MOST + (likeness & SAME_VISITOR ? 0 : i);
      request(members[i].visitor, i, cropped(photo(crowd * MOST + (likeness & SAME_PHOTO ? 0 : i)), crop, side, side));
      members[i].job = tally.last_job > last_job ? tally.last_job : 0;
    }

    int first = rand_r(&seed) % size;
    Order order = rand_r(&seed) % ORDERS;
    for (int n = 0; n < size - kept; n++) {
      int i = (first + nth_in(order, n, size)) % size;
      if (fate == DISCONNECTED && !(likeness & SAME_VISITOR)) disconnect(members[i].visitor);
      if (fate == JOB_ENDED) (rand_r(&seed) % 2 ? render : fail)(members[i].job);
      withdraw(members[i].visitor, i);  // This ends it if nothing else has.
    }
  }

  EXPECT(heap_in_use() - heap_before <= BYTES_EACH * tally.most_waiting);
  renditions_drop_Sharer(&sharer);
}

int main(int argc, char **argv) {
  EXPECT(argc == 2);
  long crowds = atol(argv[1]);
  for (int likeness = 0; likeness < LIKENESSES; likeness++) {
    for (Fate fate = 0; fate < FATES; fate++) {
      test_memory_follows_the_most_waiting(0, likeness, fate, crowds);
      test_memory_follows_the_most_waiting(LIMIT, likeness, fate, crowds);
    }
  }

  test_pages_are_withdrawn(crowds, 12);
  test_pages_are_withdrawn(2 * crowds, 1);
  test_pages_are_rendered(crowds);
  test_crowds_disconnect(crowds);
}
