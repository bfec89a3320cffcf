# Reviews

## 2027-01-08, at e6882d7
One bug: a mixed queue takes minutes where seconds are promised. No wrong instruction, lost reply, panic or leak was found.

### What was tried
Everything went through the released C library, from callers that aren't committed.
- 29 million random calls, against a new model of the tickets, README.md and NOTES.md. Every instruction and count agreed. They had limits of 0 to 4 and 2^32 - 1, photos of 2 to 2^32 - 1 pixels a side, ties and near misses in crop and resolution, reused tickets, stale job ids, failures, withdrawals, and junk in the structs' padding. A shorter run was clean under Valgrind.
- The toy server, with eight visitors who withdraw and reuse tickets, four workers and a fifth of the jobs failing. Every pixel was right, and the address, thread and undefined-behavior sanitizers found nothing.
- A new thread with a 32 KB stack for each of 50,000 requests, and 5 million requests and withdrawals in steady memory. README.md's example and the demo work as shown.
- 500,000 requests in 15 shapes, each worked off, and withdrawn oldest first, newest first and at random.

### Bug: tiles or sizes behind retries take minutes to work off or withdraw
**Input.** The limit is 4. Every picture is of one 6000x4000 photo, unmarked, and `i` goes from 0 to 249,999.
1. Visitor 2 asks for the whole photo at 6000x4000, which starts decode A.
2. Visitor 1 asks for each 1920x1080 crop at (`i % 4000`, `i / 4000`), at 1920x1080.
3. A fails, so those become retries.
4. Visitor 1 asks for each 256x256 tile at (`i % 4000`, `3000 + i / 4000`), at 256x256. Now 499,996 requests are queued.
5. Either report each job as rendered, in the order that they start, or withdraw visitor 1's requests, oldest first.

For sizes in place of tiles, ask for the whole photo, `100 + i % 2000` wide, and `100 + i / 2000` high in step 2 and `1000 + i / 2000` high in step 4.

**The right answer** is that step 5 takes seconds. README.md promises under 3 s for "tiles or sizes behind retries of the same photo". Neither of its exceptions applies, since no derived job is making the cover, and the crops behind the retries are all one size. It also promises under 2 s to withdraw 500,000 queued requests, with no exception, and the ticket asks for seconds.

**What it did.** Every request was answered, but step 5 took this much processor time:

| Behind the retries | Worked off | Withdrawn |
|-|-|-|
| The tiles | **145 s** | **144 s** |
| For comparison, 1920x1080 crops at (`i % 4000`, `2000 + i / 4000`), at 1920x1080 | 2.8 s | 2.4 s |
| The sizes | **161 s** | **159 s** |
| For comparison, the same sizes but `3000 + i % 2000` wide | 1.9 s | 1.5 s |

All four start the same number of decodes. It takes a large crowd to matter: with a tenth of the requests, withdrawing the tiles took 1.5 s.

### Known gaps, for the owner to decide
README.md or NOTES.md names each of these, but they could hurt a user.
- **Scrolling can open far more originals than the limit.** A canceled decode gives up its room at once, and a browser that scrolls down withdraws oldest first, which is the order that README.md advises against. The toy server had a limit of 4, 32 workers, and decodes that can't be stopped for their first 300 ms. One visitor asked for 240 photos and withdrew 228, one every 8 ms. All 240 decodes were ordered, and 32 ran at once.
- **Withdrawals are slow while a derived job is making the queue's cover.** README.md gives 10 ms a turn, but doesn't except this from its 2 s for withdrawals. With a limit of 4, a derived job was making all of a 32000x16000 photo at half size. Its 500,000 tiles of 32x32 were asked for at 16x16, from the center outward. Withdrawing the oldest 960 took 30 s, with that job still running. When the job was one pixel taller, all 500,000 took 1.4 s.
- **Crops of many sizes behind retries are slow too.** With 250,000 random crops behind as many retries, 15 s answered only 195,000 requests.
- **One visitor's tile can undo the others' sharing.** On a busy toy server with a limit of 1, 40 queued sizes of a photo took one decode. With another visitor's 256x256 tile at full resolution among them, the cover was too large for the server, and they took 42.
- **One visitor can hold up all the others.** With a limit of 4, a thumbnail queued behind all that was left of another visitor's 10,000 enlargements, each a decode of its own.
- **A late withdrawal hits a reused ticket.** A request was answered, its ticket was used for another photo, and the first request's withdrawal then arrived. The second photo was withdrawn. A server avoids this by never reusing a request's number on a connection.

## 2027-01-08, at 2f13b8f
One new bug: memory isn't bounded by how many requests wait. No wrong instruction or lost reply was found. The code hasn't changed since the review above, so its bug and gaps still stand.

### What was tried
Everything went through the C library, from callers that aren't committed, and aimed at what the review above left out.
- Long queues: 8 million calls against another new model, with up to 20,000 queued, retries ahead of other requests for the same photo, covers of up to 2,300 pictures, and limits of 0 to 500. Every instruction, region and count agreed.
- Servers that use no new feature. On 3 million calls each, one that never withdraws got the same instructions, in the same order, as at d3bd31e, and one with no limit either as at f169147.
- Unusual hosts: every rounding mode, floating-point traps, a coroutine's stack, frequent signals, a sharer that's moved between calls, a fork while busy, and four sharers starting at once on four threads. A module that was loaded twice with `dlopen`, and ran under 1,000 different heap limits with `renditions_TRY`, was clean under Valgrind.
- Ids that might collide, such as addresses or those that differ only in their high bits, and churn at the sizes where a table might grow. None was slow. With 500,000 tiles queued, the longest call took 0.9 s.
- The toy server's pixels, under sanitizers, for photos of 1 to 2^32 - 1 pixels a side.
- Memory, when visitors come one after another and each has a few requests left.

### Bug: 12,000 waiting requests can hold 670 MB
**Input.** The limit is 4. Every picture is all of a 6000x4000 photo, at 600x400 and unmarked.
1. Visitor 0 asks for photos 1,000,000 to 1,000,003, which starts four decodes.
2. Visitor 1 asks for photos 0 to 9,999, and withdraws all but the last 12, newest first.
3. Visitors 2 to 1,000 do the same, one after another.

**The right answer** is under 10 MB. At most 21,992 requests ever wait at once, and 12,004 do at the end. NOTES.md has the server protect itself by limiting how many requests wait, and says that the sharer "keeps about half the memory of its largest crowd, which is 250 MB after 500,000 photos".

**What it did.** It held **670 MB** of heap, by `mallinfo2`, and the process had 518 MB resident. That grows with each such visitor, so a limit on waiting requests doesn't protect the server. With 500 MB of address space, this input **aborted the process**, with `renditions: Memory`, while both comparisons below finished.

| Input | Most waiting at once | Waiting at the end | Heap at the end |
|-|-|-|-|
| As above | 21,992 | 12,004 | **670 MB** |
| For comparison, visitors 1 to 999 ask only for their last 12 | 21,992 | 12,004 | 6 MB |
| For comparison, one visitor queues 500,000 photos | 500,004 | 500,004 | 124 MB |
| 2,000 visitors, who keep one request each | 12,003 | 2,004 | **1,330 MB** |
| Each visitor has its own photos, step 1 is left out, and four decodes end after each visitor | 17,992 | 8,000 | **449 MB** |
| No limit, no step 1 and no withdrawals: all but the last 12 are rendered instead | 21,988 | 12,000 | **670 MB** |

The memory comes back once those visitors' last requests are answered. It takes long pages or a hostile client to matter: with pages of 2,000 photos it held 88 MB, and with 240 it held 16 MB, where the first comparison held 4 MB.

### Gaps, for the owner to decide
README.md or NOTES.md names all but the first.
- **With no limit, the toy server answers nothing in a marked gallery until it has decoded all of it.** One visitor asked for 240 photos at 1500x1000, marked, and one worker then ran the jobs. The first reply came with job 241, when the server held all 240 unmarked pictures, or 5.8 GB of its pixels. Unmarked, the first reply came with job 1, and nothing was held between jobs. With a limit of 4, it came with job 5, and 96 MB was held. README.md offers this server as the one to start from, and doesn't warn of it.
- **A corrupt original is decoded again for every picture.** With a limit of 4, and every job for one photo failing, its 345 tiles took 346 decodes to get their errors.
- **A server whose sandbox refuses `getentropy` starts well, and dies under load.** With that call made to fail, eight requests were accepted, and the ninth aborted the process. A trial with a few requests wouldn't show it.
- **With no limit, one visitor's tiles slow the whole server.** Asking for 160,000 tiles of one photo took 19 s under the toy server's lock, against 0.1 s with a limit of 4.
