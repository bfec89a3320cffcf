# Notes

## Open questions about the spec
None.

## Rules that must always hold
1. My picture is only derived from a source that has my whole crop, at enough resolution.
2. While I stay connected, each of my requests gets exactly one reply, after at most two jobs. Time in the queue isn't one of them. Once I've left, I get none.
3. Another visitor's leaving never cancels work that I'm waiting for. Nor does the withdrawal of another request, even one of my own.
4. I get the very picture that I asked for. If it needs a watermark, it's never an unmarked one.
5. Among jobs that haven't been canceled, no two render the same picture at once, and no original is decoded for a new request that one of them could serve. A job could serve a request only in the three ways that README.md lists, and a retry only by making its very picture. A new request for the same picture as a queued retry is a retry too.
6. Work that nobody needs any more is stopped at once.
7. Whatever anyone else asks for, my picture is scaled at most twice on its way from the original.
8. No more decodes run than the limit, and nobody is queued while there's room.
9. Nobody jumps the queue: each decode that starts while requests are queued serves the one that arrived first.
10. Once I've withdrawn a waiting request, *withdrawn* is its only reply. No other request gets that answer.
11. Withdrawing a ticket that isn't waiting changes nothing.
12. The sharer's memory is in proportion to the most requests that have waited at once, whatever has come and gone.
13. With a limit, the small caller never has more originals open than that, even while canceled decodes are stopping.

## Other rules
- Two photos are the same only if their id, width and height all match.
- Sizes are taken as given, so a picture whose shape differs from its crop's is stretched.
- A source has enough resolution if, across and down, it has at least as many pixels for each pixel of the original as the picture needs. No margin is asked for.
- An enlargement is allowed, but is never a source. Nor is it derived, even from a full-size picture, so 40 zoomed crops take 40 decodes. A marked one is made in a single job.
- A marked picture is never a source, since a crop could cut the mark off, and shrinking could make it illegible.
- When a source fails, each picture that was chained onto it is made straight from the original, so 40 chained sizes become 40 decodes, which take their turns if there's a limit. Nobody fails because of someone else's picture, or because of a cover that they didn't ask for.
- A request that was queued as a retry stays one, even if the retry that it followed has left or been withdrawn.
- A cover that happens to be a queued retry's very picture serves that retry too.
- Each queued request has its own place. If the first to ask for a picture leaves or withdraws, the next doesn't inherit that place.
- A cover that has started isn't made smaller when some of its requests leave or are withdrawn.
- A marked picture whose unmarked twin fails is tried once more, from the original, in a single job.
- A failed job isn't tried again for the requests that wanted its own picture. A later request starts afresh.
- A large picture keeps rendering when only a smaller, chained one is still wanted.
- A small picture never moves onto a larger one that starts later. So with no limit on decodes, 40 sizes that are asked for together take one decode if the largest comes first, and 40 if they come smallest first.
- Replies to the same job come in no promised order.
- It's up to the server to limit how many requests wait, and how large a picture may be. A cover may be larger than any picture that was asked for, but never than its original. With no limit on decodes, many different crops of one photo slow each request for it (README.md has the times). The sharer keeps about half the memory of its largest crowd, which is 250 MB after 500,000 photos.
