// A toy image server. It keeps the pixels and the lock, and does what the library tells it.
#ifndef SERVER_H
#define SERVER_H

#include <pthread.h>
#include <sys/queue.h>
#include "renditions.h"

// Every original is a gradient, in which a pixel's color is its position. So a picture shows which
// part of the photo it came from.
typedef struct { double x, y; } Pixel;

typedef struct {
  uint32_t width, height;
  renditions_Watermark watermark;  // This stands in for a mark that's drawn over the pixels.
  int users;
  Pixel pixels[];
} Picture;

typedef struct Task Task;

// Sends a reply. `picture` is NULL for an error or a withdrawal. The server's lock is held.
typedef void Send(const renditions_Reply *reply, const Picture *picture);

typedef struct {
  pthread_mutex_t lock;
  renditions_Sharer sharer;
  TAILQ_HEAD(, Task) queue;  // The derived jobs come first, and each kind is oldest first.
  Task *first_decode;        // This is NULL if the queue has none.
  void *tasks;  // A tree for tsearch, which finds a task by its job's id until it ends.
  uint32_t limit;
  uint32_t open_originals;  // Unlike the sharer's count, this has a canceled decode until it stops.
  Send *send;
  int decoded, derived, canceled;

  // A test may set these. A job's worker calls them in this order, without the lock.
  void (*before_job)(const renditions_Render *render);
  bool (*should_fail)(const renditions_Render *render);
  void (*before_row)(const renditions_Render *render);
} Server;

// `limit` is the most originals that may be open at once, or 0 for any number.
void server_open(Server *server, uint32_t limit, Send *send);
void server_close(Server *server);

// Returns false if the ticket is already waiting for a reply.
bool server_request(Server *server, renditions_Ticket ticket, renditions_Rendition wanted);
void server_disconnect(Server *server, uint64_t visitor);

// Answers the ticket as withdrawn, or does nothing if it isn't waiting.
void server_withdraw(Server *server, renditions_Ticket ticket);

// Runs the next job, and returns false if none can begin yet. Any number of threads may call this.
// One that gets true has to call it again, since a decode may have been waiting for that job to end.
bool server_work(Server *server);

#endif
