// The lemmas that show that a picture's point says just which sources suit it.

part of point

proof fn resolutions_keep_their_order(a: u32, b: u32, c: u32, d: u32) {
  require 0 < a <= b, 0 < c <= d

  claim (resolution(a, b) <= resolution(c, d)) == (a * d <= c * b)

  (k, l) = (resolution(a, b), resolution(c, d))
  prove k * b * d < a * d * (1 << 64) <= (k + 1) * b * d
  prove l * b * d < c * b * (1 << 64) <= (l + 1) * b * d
  prove if k <= l { k * b * d <= l * b * d } else { (l + 1) * b * d <= k * b * d }
}

pub proof fn suits_just_what_lies_below(source: Rendition, wanted: Rendition) {
  require not is_empty(source), not is_enlargement(source)
  require not is_empty(wanted), not is_enlargement(wanted)
  require source.photo == wanted.photo, source.watermark is :unmarked

  claim suits(source, wanted) == lies_below(point_of(wanted), point_of(source))

  resolutions_keep_their_order(wanted.width, wanted.crop.width, source.width, source.crop.width)
  resolutions_keep_their_order(wanted.height, wanted.crop.height, source.height, source.crop.height)
}
