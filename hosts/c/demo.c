// Shows the toy server sharing work, first with no limit on decodes and then with one,
// and last a visitor who withdraws requests.
#include <stdio.h>
#include "server.h"

static const char *const names[] = {"Ann", "Bo", "Cy", "Di", "Ed"};
enum { ANN, BO, CY, DI, ED };

static const renditions_Photo heron = {.id = 1, .width = 6000, .height = 4000};
static const renditions_Watermark unmarked = {.kind = renditions_Watermark_unmarked};

static void print_reply(const renditions_Reply *reply, const Picture *picture) {
  const char *name = names[reply->ticket.visitor];
  if (!picture) {
    printf("%s gets an error\n", name);
    return;
  }
  printf("%s gets %ux%u, %s, from job %d\n", name, picture->width, picture->height,
         picture->watermark.kind == renditions_Watermark_mark ? "marked" : "unmarked",
         (int)reply->answer.picture);
}

static void work_and_close(Server *server) {
  while (server_work(server)) {}
  printf("Jobs: %d from originals, %d derived, %d canceled\n", server->decoded, server->derived, server->canceled);
  server_close(server);
}

// Five visitors open a new gallery, and two of them leave before it has loaded.
static void open_a_gallery(void) {
  renditions_Photo otter = {.id = 2, .width = 6000, .height = 4000};
  renditions_Crop whole = {.x = 0, .y = 0, .width = 6000, .height = 4000};
  renditions_Crop square = {.x = 1000, .y = 0, .width = 4000, .height = 4000};
  renditions_Watermark signature = {.kind = renditions_Watermark_mark, .mark = 1};

  renditions_Rendition large = {heron, whole, 1500, 1000, signature};
  renditions_Rendition medium = {heron, whole, 600, 400, signature};
  renditions_Rendition thumbnail = {heron, square, 150, 150, unmarked};
  renditions_Rendition other = {otter, whole, 1500, 1000, signature};

  Server server;
  server_open(&server, 0, print_reply);
  server_request(&server, (renditions_Ticket){ANN, 1}, large);
  server_request(&server, (renditions_Ticket){BO, 1}, large);
  server_request(&server, (renditions_Ticket){BO, 2}, thumbnail);
  server_request(&server, (renditions_Ticket){CY, 1}, medium);
  server_request(&server, (renditions_Ticket){DI, 1}, thumbnail);
  server_request(&server, (renditions_Ticket){ED, 1}, other);

  server_disconnect(&server, ANN);  // The others still need her job.
  server_disconnect(&server, ED);   // Nobody else needs his.
  work_and_close(&server);
}

static int tiles_sent;

static void count_tile(const renditions_Reply *reply, const Picture *picture) {
  (void)reply;
  if (picture) tiles_sent++;
}

// Under a limit, the tiles that have to queue are all cut from one cover.
static void view_tiles(uint32_t limit) {
  Server server;
  server_open(&server, limit, count_tile);
  for (uint32_t n = 0; n < 48; n++) {
    renditions_Crop tile = {.x = n % 8 * 512, .y = n / 8 * 512, .width = 512, .height = 512};
    server_request(&server, (renditions_Ticket){ANN, n}, (renditions_Rendition){heron, tile, 128, 128, unmarked});
  }

  printf("\nAnn asks for 48 tiles with a limit of %u decodes, and %d are queued\n", limit,
         (int)renditions_Sharer_queued_requests(&server.sharer));
  work_and_close(&server);
  printf("Ann gets %d tiles\n", tiles_sent);
}

static int photos_sent, photos_withdrawn;

static void count_photo(const renditions_Reply *reply, const Picture *picture) {
  if (picture) photos_sent++;
  if (reply->answer.kind == renditions_Answer_withdrawn) photos_withdrawn++;
}

// The newest is withdrawn first, or each canceled decode would start another that isn't wanted.
static void scroll_to_the_end(uint32_t limit) {
  enum { PHOTOS = 240, ON_SCREEN = 12 };
  Server server;
  server_open(&server, limit, count_photo);
  for (uint64_t n = 0; n < PHOTOS; n++) {
    renditions_Rendition thumbnail = {{n, 6000, 4000}, {0, 0, 6000, 4000}, 150, 100, unmarked};
    server_request(&server, (renditions_Ticket){BO, n}, thumbnail);
  }
  for (int n = PHOTOS - ON_SCREEN - 1; n >= 0; n--) server_withdraw(&server, (renditions_Ticket){BO, n});

  printf("\nBo asks for %d photos with a limit of %u decodes, and withdraws %d\n", PHOTOS, limit, photos_withdrawn);
  work_and_close(&server);
  printf("Bo gets %d photos\n", photos_sent);
}

int main(void) {
  open_a_gallery();
  view_tiles(4);
  scroll_to_the_end(4);
}
