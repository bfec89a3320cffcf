# Image Rendition Work Sharer

A library for a C image server. It joins identical requests for resized photographs, makes smaller pictures from a larger one that's already underway, and cancels work that nobody needs any more. It can also limit how many originals are decoded at once, and share a decode among the requests that queue. The server keeps all pixels, threads and sockets: it reports what happens, and the library says what to do.

## Build it and run the demo

    stet release renditions.stet --lib c -o dist/c
    cc -O2 -iquote dist/c hosts/c/demo.c hosts/c/server.c dist/c/librenditions.a -pthread -o dist/demo
    dist/demo

Five visitors open a gallery, and two leave early. Then, on a server with a limit, one of them opens a viewer and another scrolls to the end of a long page:

    Di gets 150x150, unmarked, from job 3
    Bo gets 150x150, unmarked, from job 3
    Bo gets 1500x1000, marked, from job 4
    Cy gets 600x400, marked, from job 5
    Jobs: 2 from originals, 3 derived, 1 canceled

    Ann asks for 48 tiles with a limit of 4 decodes, and 44 are queued
    Jobs: 5 from originals, 44 derived, 0 canceled
    Ann gets 48 tiles

    Bo asks for 240 photos with a limit of 4 decodes, and withdraws 228
    Jobs: 16 from originals, 0 derived, 4 canceled
    Bo gets 12 photos

[hosts/c/server.c](hosts/c/server.c) is a small caller to start from. Its workers take a derived job ahead of any decode that hasn't begun, and each kind in the order that it was given, so a marked gallery is sent as it's made. With a limit, they never have more originals open than that, even while canceled decodes are stopping. The scripts in test/ and slow/ run the C tests.

## Calling it

```c
#include <stdio.h>
#include "renditions.h"

int main(void) {
  renditions_Sharer sharer;
  renditions_Sharer_new(&sharer);

  renditions_Ticket ticket = {.visitor = 7, .request = 1};
  renditions_Rendition wanted = {
    .photo = {.id = 1, .width = 6000, .height = 4000},
    .crop = {.x = 0, .y = 0, .width = 6000, .height = 4000},  // In the original's pixels.
    .width = 600, .height = 400,
    .watermark = {.kind = renditions_Watermark_unmarked},     // Left out, this means mark 0.
  };
  renditions_InstructionListOrMisuse asked = renditions_Sharer_request(&sharer, &ticket, &wanted);
  if (asked.kind != renditions_InstructionListOrMisuse_ok) return 1;

  // Nothing else is running, so the one instruction is to render it. Pretend that we have.
  int64_t job = asked.ok.data[0].render.job.id;
  renditions_InstructionList next = renditions_Sharer_finish(&sharer, job, renditions_Outcome_rendered);
  printf("Send job %d to visitor %d\n", (int)next.data[0].reply.answer.picture, (int)next.data[0].reply.ticket.visitor);

  renditions_drop_InstructionList(&asked.ok);
  renditions_drop_InstructionList(&next);
  renditions_drop_Sharer(&sharer);
}
```

| When | Call `renditions_Sharer_…` |
|-|-|
| A request arrives | `request(&sharer, &ticket, &wanted)`. It fails only if that ticket is still waiting. |
| A visitor gives up on one request | `withdraw(&sharer, &ticket)`. A ticket that isn't waiting is ignored. |
| A connection closes | `disconnect(&sharer, visitor)`. The visitor's number can then be used again. |
| A job ends | `finish(&sharer, job, outcome)`. One that was canceled or already reported is ignored. |

Each returns a list of instructions:

| Instruction | What the server does |
|-|-|
| `render` | Scales the source to the size of `job.rendition`, draws that rendition's watermark if it has one, and calls `finish`, even if it failed. The source is the original's crop, or a `region` of a finished job's picture, whose edges may fall partway through a pixel. |
| `cancel` | Stops that job, and throws away whatever it makes. |
| `reply` | Answers that ticket with the finished job's picture, `render_failed`, `withdrawn`, or `refused` for an empty picture or a crop that's outside the photo. |

- **Render what the instruction says,** which may not be what was requested. A marked picture starts as an unmarked job that others can share, and a second job draws the mark. So send a picture only on a `reply`.
- **A job's pixels are only named by its own `finish` call.** Free them once those replies and renders are done with them. The library is no cache, so look in your own first.
- **Make one call at a time,** and carry out its instructions before the next. With threads, hold a lock around both. A render can be queued, as long as a `cancel` can find it.
- **Find a reply's connection before the next call.** To send it later, queue it on that connection, and never under its ticket. By then the ticket may be a new visitor's, who would get the wrong picture, perhaps an unmarked one.
- **Give a photo a new id** when its pixels change, and a watermark a new number.
- **Limit how many requests can wait, and how large a picture may be.** The library limits neither.

A running job can serve a request in three ways:
- It makes the very picture.
- It reads the original, and makes an unmarked picture that isn't enlarged and has the whole crop at enough resolution. That includes a job that went back to the original because its own source failed.
- It's derived, and makes the unmarked twin of a marked request: the same photo, crop and size. Drawing the mark scales nothing.

A request joins the job for its very picture, or else waits for the oldest one that can serve it, or else starts a job, if there's room. A derived job is never a source for another size or crop, so **a picture is scaled at most twice** on its way from the original. [NOTES.md](NOTES.md) has the finer points.

A call takes about a microsecond for each request that it touches, with 500,000 waiting. A new request is also compared with each running source that reads the same original, so with no limit on decodes, 10,000 tiles of one photo at once take 0.15 s in all, and 160,000 take a minute. A limit of many thousands is much like none. So limit how many requests can wait.

That bounds the sharer's memory too, which is in proportion to the most requests that have waited at once, whatever has come and gone. It's usually under 1 KB for each, and 500,000 queued photos take 250 MB.

## Limiting the decodes
A *decode* is a job that reads an original. To run at most four at once, create the sharer like this:

```c
renditions_Sharer_with_limit(4, &sharer);  // 0 means no limit, as with renditions_Sharer_new.
```

A request that needs a decode when there's no room is *queued*, and its call returns no instructions. It holds its ticket, and counts in both `waiting_requests` and `queued_requests`. Derived jobs and refusals never queue.

Room comes when a decode ends or is canceled, so **`disconnect` and `withdraw` can return renders too**. The queued request that arrived first gets its turn, and those decodes come last in the call's instructions, in the order of their turns.
- An enlargement or a retry starts a decode of its very picture, mark included.
- Any other request starts a *cover* for all that photo's queued requests, except enlargements and retries. A cover is unmarked, and has the smallest crop and size that serve them all.
- If a derived job is already making the cover's very picture, the request starts a decode of its own picture, unmarked, instead.

Every queued request that the new decode can serve then waits for it, and it's a source like any other. So with a limit of four, 40 photos in four sizes, smallest first, take 44 decodes in place of 160, and 48 tiles take 5.

When a source fails, the requests that were chained onto it become *retries*. Each is made straight from the original, in one job, mark included, so 40 chained sizes become 40 decodes. They queue by when they first arrived. Only a job for its very picture serves a retry. A new request for the same picture as a queued retry is one too.

- **A canceled decode gives up its room before the server has stopped it.** Its replacement may start in the same call, so more originals than the limit can be open for a while. If the limit protects memory, have no more threads decoding than that, or hold the new render until the canceled one has stopped, as the small caller does.
- **A cover can be as large as the original,** even if only two small tiles were asked for. If it's too large for the server, report it as failed, and its requests become retries.

With a limit of four, 500,000 queued requests are worked off in a few seconds, whether they're tiles of one photo, retries, all for different photos, or tiles, sizes or crops behind retries of the same photo. So are tiles whose cover a derived job is making. Each photo's queued requests are in a tree ([point_tree.stet](point_tree.stet)), and a turn skips the parts that it can't serve. It costs more when many requests only just miss its picture, or miss it in different ways. With 250,000 of them behind as many retries:
- If the retries are long strips that fall between the tiles' columns or rows, they take about 10 s in all, or 20 s if those tiles come at several resolutions.
- If tiles and sizes surround the retries, and others among them need more resolution, they take about 10 s.
- Crops of many different sizes took under 5 s when they were drawn at random, but ones that are chosen to only just miss could take much longer.

## Withdrawing a request
When a picture scrolls out of sight, withdraw its request. The visitor stays connected, and its other requests go on. It works with or without a limit.

```c
renditions_InstructionList next = renditions_Sharer_withdraw(&sharer, &ticket);
```

The instructions come in this order:
1. The request's reply, with the answer `withdrawn`. The ticket is then free, and a request that uses it again is a new arrival.
2. A cancel for the decode or derived job that it was waiting for, **unless another request still waits for that job**, even one of the same visitor's. A queued request just leaves the queue, and a later cover takes no account of it.
3. Any decodes that there's now room for, in turn.

- **A withdrawal can cross with a reply.** If the ticket isn't waiting, the call returns nothing, and that's no error. But if the ticket has been used again, it's the new request that's withdrawn.
- **To withdraw several at once, start with the newest.** Otherwise each canceled decode may give its room to a request that's about to be withdrawn too.

Withdrawing 500,000 queued requests one by one takes a few seconds, even if they're all one visitor's. A withdrawal that cancels a decode also gives the next request its turn, so the slower cases above are as slow to withdraw oldest first.

## What's proved
These hold for the instructions that the server gets, whatever calls it makes, with any limit or none (`run` in [proved.stet](proved.stet)):
- A request gets at most one reply, and none after its visitor disconnects. Until then it always waits for a running job, or is queued if there's a limit. It waits for at most two jobs in all. So unless its visitor leaves, it has its reply by the time the second job ends.
- Withdrawing a waiting request gives it the answer `withdrawn` at once, and that's its only reply. No other request gets that answer. The reply comes first, then at most one cancel, and then only decodes.
- After each call, no more decodes are running than the limit, and nobody is queued unless that many are.
- With a limit, nobody jumps the queue: a decode starts for a request only when all those that arrived before it have a job. A later request can still be answered first, by sharing a job.
- A reply's picture, or its `render_failed`, comes from a job for exactly what was requested, including the watermark. Only a picture that can't exist is refused.
- A picture is derived only from a job that has just rendered an unmarked picture of the same photo, with the whole crop and enough resolution across and down. That source was made from the original, unless the new job only draws a mark on it.
- A reply's picture has been scaled at most twice on its way from the original. Every render counts as a scaling, except one that takes all of another job's picture and keeps its size.
- A derived picture's `region` lies inside its source. Each edge is within a 100,000th of a pixel of where the crop's edge lies in the source, and is exact if that's a whole number.
- A job is canceled only while it's running, and only when every request that waited for it has been withdrawn or disconnected. No job runs on with nobody waiting for it.
- No two running jobs make the same picture, and no job's id is used twice.

These hold for each call, whatever came before it ([renditions.stet](renditions.stet)):
- Identical requests wait for the same job: the one for their very picture, or else the oldest that can serve them. Or they're all queued, and no running job can serve them. Only a job for its very picture can serve a retry.
- A new request starts no job if a running one can serve it. Otherwise, if there's room, it starts one, for its unmarked twin unless it's an enlargement.
- A request that waits for a source goes back to the original only if that source fails.
- A disconnect cancels each job once.
- A withdrawal cancels the request's job just when no other request waits for it. Withdrawing a ticket that isn't waiting returns nothing and changes nothing.
- A picture that can't exist is refused at once, with the right reason. `request` fails only if its ticket is still waiting, and then changes nothing.
- The call ends, and doesn't panic unless there have been 2^63 jobs or requests, a sorted index of the queue reaches 2^48 entries, or it's aborted as described below.

A cover has the smallest crop, width and height from which all its pictures can be made ([picture.stet](picture.stet)). Choosing those pictures from the queue is only tested, including that a withdrawn request is left out.

The proofs take the claims of Stet's own libraries as given, and stop at the instructions. The server has to follow them, draw the marks, report every job's end, and make one call at a time. **A job stops counting as running once it's canceled.** So until the server has stopped it, more decodes than the limit may be underway, and the same picture may be rendered twice at once.

## What's checked at run time
Passing a `kind` or an outcome that doesn't exist aborts the process, as does running out of memory. So does a sandbox that refuses `getentropy`, which the library first calls when about nine requests are waiting.

## What's only tested
- The C interface and the toy server. Visitors, who ask, withdraw and leave, and workers run on several threads, with limits of 0, 1 and 2, once with every job succeeding and once with a quarter of them failing. Each reply's pixels are checked against the original, and each error against the job that failed. A canceled job stops before its next row.
- The order of the toy server's jobs, and its limit on open originals. Workers are held inside their jobs and let go at random, and each job that one begins is compared with a model.
- The memory. Crowds come one after another, with every mix of a shared visitor, photo and picture, and each leaves a few requests behind. The sharer may hold 2 KB for each request that has waited at once. `slow/memory.sh` has the longest runs.
- Which picture a turn decodes, beyond that it serves the first in the queue, and that those decodes come in order, and last in a `finish` or a `disconnect`.
- The counts from `running_jobs`, `waiting_requests` and `queued_requests`. Random traffic is compared with a slow model, which checks those and every instruction, with and without a limit and withdrawals, on photos from a few pixels to 2^32 - 1 a side.
- The speed, and only loosely: the library's large crowds have to finish within two minutes, and each of the toy server's within 15 s. Crowds behind retries, or whose cover is being derived, get 30 s each, and smaller drawn ones get ten times as long as a crowd that shares nothing.
