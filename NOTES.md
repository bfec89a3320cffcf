# Notes

## Open questions about the spec
- **How many times may a picture be resampled?** Today there's no limit, since a derived picture can be a source in its turn. A visitor who keeps asking for a slightly smaller size makes a long chain, and can blur what another visitor gets at its end. With a bilinear filter, detail 8 pixels wide keeps 95% of its contrast when made from the original, 60% after 10 such steps and 18% after 100. The alternative is that only a picture made from the original is a source, which costs another decode for a request that comes after that one has finished.
- **May a watermarked picture be a source?** Decided: never. A crop could cut the mark off, and shrinking could make it illegible. So that a gallery in which everything is marked still shares its decodes, a marked picture is made in two jobs: an unmarked one, which others can chain onto, and then one that draws the mark.
- **What is "sufficient resolution"?** Decided: across and down, the source has at least as many pixels for each pixel of the original as the picture needs. No margin is asked for. So an enlargement is never derived, even from a full-size picture, and 40 zoomed crops take 40 decodes.
- **What happens to chained pictures when their source fails?** Decided: each is made straight from the original. That gives up sharing, but nobody fails because of someone else's picture, and nobody waits for more than two jobs. So one picture that's too large for the server turns 40 chained sizes into 40 decodes. The alternative is to chain them once more, and let them wait for three jobs.
- **Should a large picture keep rendering when only a smaller, chained one is still wanted?** Decided: yes, since it's now the other visitor's work, and its decode would have to be done again.
- **Should a small picture move onto a larger one that starts later?** Decided: no, since the library isn't told whether the server has begun it. So 40 sizes take one decode if the largest comes first, and 40 if they come smallest first.
- **Should the library limit how many requests wait?** Decided: no, that's up to the server, as is how large a picture may be. Without a limit, many different crops of one photo slow each request for it (README.md has the times), and the sharer keeps about half the memory of its largest crowd, which is 250 MB after 500,000 photos.

## Rules that must always hold
1. My picture is only derived from a source that has my whole crop, at enough resolution.
2. While I stay connected, each of my requests gets exactly one reply. Once I've left, I get none.
3. Another visitor's leaving never cancels work that I'm waiting for.
4. I get the very picture that I asked for. If it needs a watermark, it's never an unmarked one.
5. The server never renders the same picture twice at once, or decodes an original for a new request that a running job could serve.
6. Work that nobody needs any more is stopped at once.

## Other rules
- Two photos are the same only if their id, width and height all match.
- Sizes are taken as given, so a picture whose shape differs from its crop's is stretched.
- An enlargement is allowed, but is never a source. A marked one is made in a single job.
- A marked picture whose unmarked twin fails is tried once more, from the original, in a single job.
- A failed job isn't tried again for the requests that wanted its own picture. A later request starts afresh.
- Replies to the same job come in no promised order.
