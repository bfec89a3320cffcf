# Notes

## Open questions about the spec
- **May a watermarked picture be a source?** Decided: never. A crop could cut the mark off, and shrinking could make it illegible. So that a gallery in which everything is marked still shares its decodes, a marked picture is made in two jobs: an unmarked one, which others can chain onto, and then one that draws the mark.
- **What is "sufficient resolution"?** Decided: across and down, the source has at least as many pixels for each pixel of the original as the picture needs. No margin is asked for, and a derived picture can be a source in its turn.
- **What happens to chained pictures when their source fails?** Decided: each is made straight from the original. That gives up sharing, but nobody fails because of someone else's picture, and nobody waits for more than two jobs.
- **Should a large picture keep rendering when only a smaller, chained one is still wanted?** Decided: yes, since it's now the other visitor's work, and its decode would have to be done again.

## Rules that must always hold
1. My picture is only derived from a source that has my whole crop, at enough resolution.
2. While I stay connected, each of my requests gets exactly one reply. Once I've left, I get none.
3. Another visitor's leaving never cancels work that I'm waiting for.
4. I get the very picture that I asked for. If it needs a watermark, it's never an unmarked one.
5. The server never renders the same picture twice at once, or decodes an original for a new request that a running job could serve.
6. Work that nobody needs any more is stopped at once.

## Other rules
- Two photos are the same only if their id, width and height all match.
- Sizes are taken as given, so a picture whose shape differs from its crop's is stretched.
- An enlargement is allowed, but is never a source. A marked one is made in a single job.
- A marked picture whose unmarked twin fails is tried once more, from the original, in a single job.
- A failed job isn't tried again for the requests that wanted its own picture. A later request starts afresh.
- A small picture that's already running isn't moved onto a larger one that starts later.
- Replies to the same job come in no promised order.
- Nothing limits how many requests wait or how large a picture is. That's up to the server.
