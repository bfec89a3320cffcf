# Image Rendition Work Sharer

A library for a C image server. It joins identical requests for resized photographs, makes smaller pictures from a larger one that's already underway, and cancels work that nobody needs any more. The server keeps all pixels, threads and sockets: it reports what happens, and the library says what to do.

## Build it and run the demo

    stet release renditions.stet --lib c -o dist/c
    cc -O2 -iquote dist/c hosts/c/demo.c hosts/c/server.c dist/c/librenditions.a -pthread -o dist/demo
    dist/demo

Five visitors open a gallery, and two leave early:

    Di gets 150x150, unmarked, from job 3
    Bo gets 150x150, unmarked, from job 3
    Bo gets 1500x1000, marked, from job 4
    Cy gets 600x400, marked, from job 5
    Jobs: 2 from originals, 3 derived, 1 canceled

[hosts/c/server.c](hosts/c/server.c) is a small caller to start from. `test/hosts.sh` runs the C tests.

## Calling it

```c
#include <stdio.h>
#include "renditions.h"

int main(void) {
  renditions_Sharer sharer;
  renditions_Sharer_new(&sharer);

  renditions_Ticket ticket = {.visitor = 7, .request = 1};
  renditions_Rendition wanted = {
    .photo = {.id = 1, .width = 6000, .height = 4000},
    .crop = {.x = 0, .y = 0, .width = 6000, .height = 4000},  // In the original's pixels.
    .width = 600, .height = 400,
    .watermark = {.kind = renditions_Watermark_unmarked},     // Left out, this means mark 0.
  };
  renditions_InstructionListOrMisuse asked = renditions_Sharer_request(&sharer, &ticket, &wanted);
  if (asked.kind != renditions_InstructionListOrMisuse_ok) return 1;

  // Nothing else is running, so the one instruction is to render it. Pretend that we have.
  int64_t job = asked.ok.data[0].render.job.id;
  renditions_InstructionList next = renditions_Sharer_finish(&sharer, job, renditions_Outcome_rendered);
  printf("Send job %d to visitor %d\n", (int)next.data[0].reply.answer.picture, (int)next.data[0].reply.ticket.visitor);

  renditions_drop_InstructionList(&asked.ok);
  renditions_drop_InstructionList(&next);
  renditions_drop_Sharer(&sharer);
}
```

| When | Call `renditions_Sharer_…` |
|-|-|
| A request arrives | `request(&sharer, &ticket, &wanted)`. It fails only if that ticket is still waiting. |
| A connection closes | `disconnect(&sharer, visitor)`. The visitor's number can then be used again. |
| A job ends | `finish(&sharer, job, outcome)`. One that was canceled or already reported is ignored. |

Each returns a list of instructions:

| Instruction | What the server does |
|-|-|
| `render` | Scales the source to the size of `job.rendition`, draws that rendition's watermark if it has one, and calls `finish`, even if it failed. The source is the original's crop, or a `region` of a finished job's picture, whose edges may fall partway through a pixel. |
| `cancel` | Stops that job, and throws away whatever it makes. |
| `reply` | Answers that ticket with the finished job's picture, `render_failed`, or `refused` for an empty picture or a crop that's outside the photo. |

- **Render what the instruction says,** which may not be what was requested. A marked picture starts as an unmarked job that others can share, and a second job draws the mark. So send a picture only on a `reply`.
- **A job's pixels are only named by its own `finish` call.** Free them once those replies and renders are done with them. The library is no cache, so look in your own first.
- **Make one call at a time,** and carry out or queue its instructions before the next. With threads, hold a lock around both.
- **Give a photo a new id** when its pixels change, and a watermark a new number.

A request joins the job that makes its very picture, or else waits for the oldest one that it can be made from, or else starts a job. [NOTES.md](NOTES.md) has the finer points.

A call takes about a microsecond for each request that it touches, with 500,000 waiting. A new request is also compared with each running source of the same photo, so 10,000 tiles of one photo at once take 0.15 s in all.

## What's proved
For any order of calls:
- A picture is derived only from a job that has just rendered an unmarked picture of the same photo, with the whole crop and enough resolution across and down.
- A request gets at most one reply, and none after its visitor disconnects. Until then it waits for a running job, and it gets its reply by the time the server has finished that job and at most one more.
- A reply's picture comes from a job for exactly what was requested, including the watermark.
- A disconnect cancels no job that another visitor is waiting for, and does cancel each job that nobody is waiting for.
- No two running jobs make the same picture, and a new request starts no job if a running one can serve it.
- No call panics, unless 2^63 job ids run out.

These are about the instructions. The server has to follow them, and to report every job's end. Running out of memory, or passing a `kind` or an outcome that doesn't exist, aborts the process.

## What's only tested
- The `region` that says where a crop lies in its source. The C tests check each reply's pixels against the original, with visitors and workers on several threads.
- That identical chained requests wait for the same source, that a marked picture starts with an unmarked twin, and which reason a refusal gives. Random traffic is compared with a slow model.
- The C interface, the toy server and the speed.
