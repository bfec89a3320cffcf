// Decides what a new request waits for.

part of renditions

// Returns what to make from the original for `wanted`. Nothing can be chained onto a marked
// picture, so its unmarked twin is made first, and the marked one is chained onto that.
fn first_step(wanted: Rendition) -> Rendition {
  if wanted.is_enlargement() { wanted } else { wanted.twin() }
}
