// Makes visitors' calls on one toy server.
#ifndef VISITORS_H
#define VISITORS_H

#include "expect.h"
#include "samples.h"
#include "server.h"

static Server server;

// Makes a request, whose ticket has to be free.
static inline void request(uint64_t visitor, uint64_t number, renditions_Rendition wanted) {
  EXPECT(server_request(&server, (renditions_Ticket){visitor, number}, wanted));
}

static inline void withdraw(uint64_t visitor, uint64_t number) {
  server_withdraw(&server, (renditions_Ticket){visitor, number});
}

static inline bool is_decode(const renditions_Render *render) { return render->source.kind == renditions_Source_original; }

#endif
