# Image Rendition Work Sharer

When visitors open a new gallery, an image server can end up decoding the same huge originals dozens of times, once for each size, crop and watermark. This library lets a server that's written in C share that work. It joins identical requests, makes smaller pictures from a larger one that's already underway, and cancels work that nobody needs any more. It can also limit how many originals are decoded at once.

The server keeps all the pixels, threads and sockets. It tells a *sharer* about each request, each visitor who leaves and each job that ends, and the sharer tells it what to render, what to cancel and whom to answer.

## Build it and run the demo
You need `stet` and a C compiler. Run these commands in this folder. The first one proves and tests the library before it builds it, which takes a few minutes.

    stet release renditions.stet --lib c -o dist/c
    cc -O2 -iquote dist/c hosts/c/demo.c hosts/c/server.c dist/c/librenditions.a -pthread -o dist/demo
    dist/demo

Five visitors open a gallery, and two leave early. Then, on a server with a limit, one of them opens a viewer and another scrolls to the end of a long page:

    Di gets 150x150, unmarked, from job 3
    Bo gets 150x150, unmarked, from job 3
    Bo gets 1500x1000, marked, from job 4
    Cy gets 600x400, marked, from job 5
    Jobs: 2 from originals, 3 derived, 1 canceled

    Ann asks for 48 tiles with a limit of 4 decodes, and 44 are queued
    Jobs: 5 from originals, 44 derived, 0 canceled
    Ann gets 48 tiles

    Bo asks for 240 photos with a limit of 4 decodes, and withdraws 228
    Jobs: 16 from originals, 0 derived, 4 canceled
    Bo gets 12 photos

The demo runs on the *toy server*, [hosts/c/server.c](hosts/c/server.c), which you can use as a start for your own. Its workers make pictures from finished ones before they open another original, and otherwise take the jobs in order, so a marked gallery is sent as it's made.

## Calling it
This program asks for one picture, reports that it has been rendered, and is told whom to send it to.

```c
#include <stdio.h>
#include "renditions.h"

int main(void) {
  renditions_Sharer sharer;
  renditions_Sharer_new(&sharer);

  renditions_Ticket ticket = {.visitor = 7, .request = 1};
  renditions_Rendition wanted = {
    .photo = {.id = 1, .width = 6000, .height = 4000},
    .crop = {.x = 0, .y = 0, .width = 6000, .height = 4000},  // In the original's pixels.
    .width = 600, .height = 400,
    .watermark = {.kind = renditions_Watermark_unmarked},     // Left out, this means mark 0.
  };
  renditions_InstructionListOrMisuse asked = renditions_Sharer_request(&sharer, &ticket, &wanted);
  if (asked.kind != renditions_InstructionListOrMisuse_ok) return 1;

  // Nothing else is running, so the one instruction is to render it. Pretend that we have.
  int64_t job = asked.ok.data[0].render.job.id;
  renditions_InstructionList next = renditions_Sharer_finish(&sharer, job, renditions_Outcome_rendered);
  printf("Send job %d to visitor %d\n", (int)next.data[0].reply.answer.picture, (int)next.data[0].reply.ticket.visitor);

  renditions_drop_InstructionList(&asked.ok);
  renditions_drop_InstructionList(&next);
  renditions_drop_Sharer(&sharer);
}
```

Build the library as above, save the program as dist/example.c, and run it:

    cc -O2 -iquote dist/c dist/example.c dist/c/librenditions.a -pthread -o dist/example
    dist/example

It prints:

    Send job 1 to visitor 7

A *ticket* names a request, by two numbers that the server chooses: one for the visitor's connection, and one for the request on it. The server makes four kinds of call:

| When | Call `renditions_Sharer_…` |
|-|-|
| A request arrives | `request(&sharer, &ticket, &wanted)`. It fails only if that ticket is still waiting. |
| A visitor gives up on one request | `withdraw(&sharer, &ticket)`. A ticket that isn't waiting is ignored. |
| A connection closes | `disconnect(&sharer, visitor)`. The visitor's number can then be used again. |
| A job ends | `finish(&sharer, job, outcome)`. One that was canceled or already reported is ignored. |

Each returns a list of instructions:

| Instruction | What the server does |
|-|-|
| `render` | Scales the source to the size of `job.rendition`, draws that rendition's watermark if it has one, and calls `finish`, even if it failed. The source is the original's crop, or a `region` of a finished job's picture, whose edges may fall partway through a pixel. |
| `cancel` | Stops that job, and throws away whatever it makes. |
| `reply` | Answers that ticket with the finished job's picture, `render_failed`, `withdrawn`, or `refused` for an empty picture or a crop that's outside the photo. |

- **Render what the instruction says,** which may not be what was requested. A marked picture starts as an unmarked job that others can share, and a second job draws the mark. So send a picture only on a `reply`.
- **A job's pixels are only named by its own `finish` call.** Free them once those replies and renders are done with them. The library is no cache, so look in your own first.
- **Make one call at a time,** and carry out its instructions before the next. With threads, hold a lock around both. A render can be queued, as long as a `cancel` can find it.
- **Find a reply's connection before the next call.** To send it later, queue it on that connection, and never under its ticket. By then the ticket may be a new visitor's, who would get the wrong picture, perhaps an unmarked one.
- **Give a photo a new id** when its pixels change, and a watermark a new number.
- **Limit how many requests can wait, and how large a picture may be.** The library limits neither, and its [speed and memory](#speed-and-memory) depend on how many requests wait.

## How work is shared
A job that reads an original is a *decode*, and one that reads another job's picture is *derived*. That other job is its *source*, and a request that waits for a source is *chained* onto it. An *enlargement* is a picture that's larger than its crop, either across or down.

A running job can serve a request in three ways:
- It makes the very picture.
- It reads the original, and makes an unmarked picture that isn't enlarged and has the whole crop at enough resolution. That includes a job that went back to the original because its own source failed.
- It's derived, and makes the unmarked twin of a marked request: the same photo, crop and size. Drawing the mark scales nothing.

A request joins the job for its very picture, or else waits for the oldest one that can serve it, or else starts a job, if there's room. A derived job is never a source for another size or crop, so **a picture is scaled at most twice** on its way from the original. [NOTES.md](NOTES.md) has the finer points.

When a source fails, the requests that were chained onto it become *retries*, so nobody fails because of another picture. Each retry is made straight from the original, in one job, mark included. So 40 chained sizes become 40 decodes, even if the original is corrupt.

## Limiting the decodes
To run at most four decodes at once, create the sharer like this:

```c
renditions_Sharer_with_limit(4, &sharer);  // 0 means no limit, as with renditions_Sharer_new.
```

A request that needs a decode when there's no room is *queued*, and its call returns no instructions. It holds its ticket, and counts in both `waiting_requests` and `queued_requests`. Derived jobs and refusals never queue.

Room comes when a decode ends or is canceled, so **`disconnect` and `withdraw` can return renders too**. The queued request that arrived first gets its turn, and those decodes come last in the call's instructions, in the order of their turns.
- An enlargement or a retry starts a decode of its very picture, mark included.
- Any other request starts a *cover* for all that photo's queued requests, except enlargements and retries. A cover is unmarked, and has the smallest crop and size that serve them all.
- If a derived job is already making the cover's very picture, the request starts a decode of its own picture, unmarked, instead.

Every queued request that the new decode can serve then waits for it, and it's a source like any other. So with a limit of four, 40 photos in four sizes, smallest first, take 44 decodes in place of 160, and 48 tiles take 5.

With a limit, retries queue by when they first arrived. Only a job for its very picture serves a retry. A new request for the same picture as a queued retry is one too.

- **A canceled decode gives up its room before the server has stopped it.** Its replacement may start in the same call, so more originals than the limit can be open for a while. If the limit protects memory, have no more threads decoding than that, or hold the new render until the canceled one has stopped, as the toy server does.
- **A cover can be as large as the original,** even if only two small tiles were asked for. If it's too large for the server, report it as failed, and its requests become retries.
- **One visitor can hold up the others,** since turns go only by arrival. If that matters, limit how many requests each visitor may have waiting.

## Withdrawing a request
When a picture scrolls out of sight, withdraw its request. The visitor stays connected, and its other requests go on. It works with or without a limit.

```c
renditions_InstructionList next = renditions_Sharer_withdraw(&sharer, &ticket);
```

The instructions come in this order:
1. The request's reply, with the answer `withdrawn`. The ticket is then free, and a request that uses it again is a new arrival.
2. A cancel for the decode or derived job that it was waiting for, **unless another request still waits for that job**, even one of the same visitor's. A queued request just leaves the queue, and a later cover takes no account of it.
3. Any decodes that there's now room for, in turn.

- **A withdrawal can cross with a reply.** If the ticket isn't waiting, the call returns nothing, and that's no error. But if the ticket has been used again, it's the new request that's withdrawn. To avoid that, never reuse a request's number on a connection.
- **To withdraw several at once, start with the newest.** Otherwise each canceled decode may give its room to a request that's about to be withdrawn too.

## Speed and memory
A call takes about a microsecond for each request that it touches, with 500,000 waiting. With a limit of four, that many queued requests are worked off in a few seconds, whether they're tiles of one photo, retries, all for different photos, or tiles, sizes or crops behind retries of the same photo. So are tiles whose cover a derived job is making. Withdrawing them one by one also takes a few seconds, even if they're all one visitor's.

**Many crops of one photo are slow if there's no limit on decodes,** since a new request is compared with each running source that reads the same original. Asking for 10,000 tiles at once takes 0.15 s in all, and 160,000 take a minute. A limit of many thousands is much like none.

**A turn is slow if many queued requests only just miss its picture,** or miss it in different ways. Each photo's queued requests are in a tree ([point_tree.stet](point_tree.stet)), and such a turn can skip less of it. These times are for a limit of four, and 250,000 requests behind as many retries. Withdrawing them oldest first is as slow, since each canceled decode gives the next request its turn.
- If the retries are long strips that fall between the tiles' columns or rows, they take about 10 s in all, or 20 s if those tiles come at several resolutions.
- If tiles and sizes surround the retries, and others among them need more resolution, they take about 10 s.
- Crops of many different sizes took under 5 s when they were drawn at random, but ones that are chosen to only just miss could take much longer.

The sharer's memory is in proportion to the most requests that have waited at once, whatever has come and gone. It doesn't give all of that back when they've been answered. These figures are for one picture of each of 500,000 photos:

| Crowd | While they all wait | Once they're all rendered |
|-|-|-|
| One visitor, and a limit of four | 244 MB | 143 MB |
| A visitor for each photo, and no limit | 553 MB | 289 MB |

## What's proved
The Stet compiler proves the rules below for every input, and won't make a release unless they hold.

These hold for the instructions that the server gets, whatever calls it makes, with any limit or none (`run` in [proved.stet](proved.stet)):
- A request gets at most one reply, and none after its visitor disconnects. Until then it always waits for a running job, or is queued if there's a limit. It waits for at most two jobs in all. So unless its visitor leaves, it has its reply by the time the second job ends.
- Withdrawing a waiting request gives it the answer `withdrawn` at once, and that's its only reply. No other request gets that answer. The reply comes first, then at most one cancel, and then only decodes.
- After each call, no more decodes are running than the limit, and nobody is queued unless that many are.
- With a limit, nobody jumps the queue: a decode starts for a request only when all those that arrived before it have a job. A later request can still be answered first, by sharing a job.
- A reply's picture, or its `render_failed`, comes from a job for exactly what was requested, including the watermark. Only a picture that can't exist is refused.
- A picture is derived only from a job that has just rendered an unmarked picture of the same photo, with the whole crop and enough resolution across and down. That source was made from the original, unless the new job only draws a mark on it.
- A reply's picture has been scaled at most twice on its way from the original. Every render counts as a scaling, except one that takes all of another job's picture and keeps its size.
- A derived picture's `region` lies inside its source. Each edge is within a 100,000th of a pixel of where the crop's edge lies in the source, and is exact if that's a whole number.
- A job is canceled only while it's running, and only when every request that waited for it has been withdrawn or disconnected. No job runs on with nobody waiting for it.
- No two running jobs make the same picture, and no job's id is used twice.

These hold for each call, whatever came before it ([renditions.stet](renditions.stet)):
- Identical requests wait for the same job: the one for their very picture, or else the oldest that can serve them. Or they're all queued, and no running job can serve them. Only a job for its very picture can serve a retry.
- A new request starts no job if a running one can serve it. Otherwise, if there's room, it starts one, for its unmarked twin unless it's an enlargement.
- A request that waits for a source goes back to the original only if that source fails.
- A disconnect cancels each job once.
- A withdrawal cancels the request's job just when no other request waits for it. Withdrawing a ticket that isn't waiting returns nothing and changes nothing.
- A picture that can't exist is refused at once, with the right reason. `request` fails only if its ticket is still waiting, and then changes nothing.
- The call ends, and doesn't panic unless there have been 2^63 jobs or requests, a sorted index of the queue reaches 2^48 entries, or it's aborted as described below.

A cover has the smallest crop, width and height from which all its pictures can be made ([picture.stet](picture.stet)). Choosing those pictures from the queue is only tested, including that a withdrawn request is left out.

The proofs take the claims of Stet's own libraries as given, and stop at the instructions. The server has to follow them, draw the marks, report every job's end, and make one call at a time. **A job stops counting as running once it's canceled.** So until the server has stopped it, more decodes than the limit may be underway, and the same picture may be rendered twice at once.

## What's checked at run time
Passing a `kind` or an outcome that doesn't exist aborts the process, as does running out of memory. So does a sandbox that refuses `getentropy`, which the library first calls when about nine requests are waiting.

## What's only tested
- The C interface and the toy server are tested on several threads, where visitors ask, withdraw and leave while workers render. That's done with limits of 0, 1 and 2, once with every job succeeding and once with a quarter of them failing. Each reply's pixels are checked against the original, and each error against the job that failed. A canceled job stops before its next row.
- The order of the toy server's jobs and its limit on open originals are compared with a model, while workers are held inside their jobs and let go at random.
- The memory is measured after crowds have come one after another, with every mix of a shared visitor, photo and picture. Each leaves a few requests behind. The sharer may hold 2 KB for each request that has waited at once.
- Random traffic is compared with a slow model, with and without a limit and withdrawals, on photos from a few pixels to 2^32 - 1 a side. The model checks every instruction, and so covers three things that the proofs leave out:
  - It checks which picture a turn decodes. The proofs only show that it serves the first in the queue.
  - It checks that those decodes come in order, and last in a `finish` or a `disconnect`.
  - It checks the counts from `running_jobs`, `waiting_requests` and `queued_requests`.
- The speed is tested only loosely. Each of the library's large crowds gets 30 s of processor time, and each of the toy server's gets 15 s. Smaller crowds that are drawn at random get ten times as long as one that shares nothing.

To check a change, run `stet prove --thorough` and then `stet test --thorough --scripts`, which includes the C tests. `sh slow/memory.sh` runs the longest memory tests. [AGENTS.md](AGENTS.md) says where things are.
