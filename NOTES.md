# Notes

## Open questions about the spec
None.

## Rules that must always hold
1. My picture is only derived from a source that has my whole crop, at enough resolution.
2. While I stay connected, each of my requests gets exactly one reply, after at most two jobs. Time in the queue isn't one of them. Once I've left, I get none.
3. A job is canceled as soon as no request waits for it, and never before. So I lose no work when another visitor leaves, or when another request is withdrawn, even one of my own.
4. I get the very picture that I asked for. If it needs a watermark, it's never an unmarked one.
5. Among jobs that haven't been canceled, no two render the same picture at once, and no original is decoded for a new request that one of them could serve. README.md says which jobs can serve a request, and which can serve a retry.
6. Whatever anyone else asks for, my picture is scaled at most twice on its way from the original.
7. No more decodes run than the limit, and nobody is queued while there's room. The toy server never has more originals open than the limit, even while canceled decodes are stopping.
8. Nobody jumps the queue: each decode that starts while requests are queued serves the one that arrived first.
9. A request is answered as *withdrawn* just when it's withdrawn while it waits. Withdrawing a ticket that isn't waiting changes nothing.
10. The sharer's memory is in proportion to the most requests that have waited at once, whatever has come and gone.

## Other rules
- Two photos are the same only if their id, width and height all match.
- Sizes are taken as given, so a picture whose shape differs from its crop's is stretched.
- A picture that has no pixels, and a crop outside its photo too, is refused as *no pixels*.
- A source has enough resolution if, across and down, it has at least as many pixels for each pixel of the original as the picture needs. No margin is asked for.
- An enlargement is never derived, even from a full-size picture, so 40 zoomed crops take 40 decodes. A marked one is made in a single job.
- A failed job isn't tried again for the requests that wanted its own picture. A later request starts afresh.
- A request that was queued as a retry stays one, even if the retry that it followed has left or been withdrawn.
- Each queued request has its own place. If the first to ask for a picture leaves or withdraws, the next doesn't inherit that place.
- A job that has started, even a cover, isn't made smaller when only smaller pictures still wait for it.
- A small picture never moves onto a larger one that starts later. So with no limit on decodes, 40 sizes that are asked for together take one decode if the largest comes first, and 40 if they come smallest first.
- Replies to the same job come in no promised order.
