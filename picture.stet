// Describes the pictures that visitors ask for, and decides when one can be made from another.

// An original. Give it a new id whenever its pixels change.
pub data Photo { id: u64, width: u32, height: u32 }

// A rectangle in the original's pixels.
pub data Crop { x: u32, y: u32, width: u32, height: u32 }

// The server numbers its own watermarks. `mark` comes first so that a field which C leaves as zero
// asks for mark 0, and doesn't give away an unmarked picture.
pub type Watermark = mark(u64) | unmarked

// A crop of a photo, scaled to `width` by `height` pixels, and then given its watermark.
pub data Rendition { photo: Photo, crop: Crop, width: u32, height: u32, watermark: Watermark }

// Why a rendition can't be made at all.
pub type Flaw = no_pixels | crop_outside_photo

pub fn Rendition.flaw(self) -> Flaw? {
  claim (result is none) == is_possible(self)
  claim (result == :no_pixels) == is_empty(self)

  if @width == 0 or @height == 0 or @crop.width == 0 or @crop.height == 0 { return :no_pixels }

  whole = Crop { x: 0, y: 0, width: @photo.width, height: @photo.height }
  if whole.contains(@crop) { none } else { :crop_outside_photo }
}

// Returns whether `wanted` can be made from this picture in place of the original.
pub fn Rendition.can_make(self, wanted: Rendition) -> Bool {
  claim result == suits(self, wanted)

  @is_source()
    and @photo == wanted.photo
    and @crop.contains(wanted.crop)
    and u64(@width) * wanted.crop.width >= u64(wanted.width) * @crop.width
    and u64(@height) * wanted.crop.height >= u64(wanted.height) * @crop.height
}

// Returns whether other pictures may be made from this one. A watermark could be cropped off or
// shrunk away. An enlargement has no more detail than the original and is slower to make, so
// anyone could hold up a gallery by asking for a huge one.
pub fn Rendition.is_source(self) -> Bool {
  claim result == suits(self, self)

  @watermark is :unmarked and not @is_enlargement()
}

// Returns whether the picture is larger than its crop, either across or down.
pub fn Rendition.is_enlargement(self) -> Bool {
  claim result == is_enlargement(self)

  @width > @crop.width or @height > @crop.height
}

// Returns the same picture without its watermark.
pub fn Rendition.twin(self) -> Rendition { Rendition { ..self, watermark: :unmarked } }

// Returns the smallest picture that all of these can be made from.
pub fn cover(pictures: [Rendition]) -> Rendition {
  proved require not pictures.is_empty()
  proved require every it in pictures {
    it.photo == pictures[0].photo and is_possible(it) and not is_enlargement(it)
  }

  claim is_possible(result) and every it in pictures { suits(result, it) }

  // No edge could move in, and no row or column of pixels could go.
  claim is_tight(result.crop, pictures)
  claim any it in pictures {
    (result.width - 1) * it.crop.width < it.width * result.crop.width
  }

  claim any it in pictures {
    (result.height - 1) * it.crop.height < it.height * result.crop.height
  }

  photo = pictures[0].photo
  var crop = pictures[0].crop
  for at, picture in pictures {
    // The crop only ever grows as far as some picture needs.
    invariant is_inside(crop, photo) and is_tight(crop, pictures)
    invariant every i in 0..at { crop.contains(pictures[i].crop) }

    crop = crop.joined(picture.crop)
  }

  var width: u32 = 0, height: u32 = 0
  for at, picture in pictures {
    invariant width <= crop.width and height <= crop.height
    invariant every i in 0..at {
      pictures[i].width * crop.width <= width * pictures[i].crop.width
    }

    invariant every i in 0..at {
      pictures[i].height * crop.height <= height * pictures[i].crop.height
    }

    width = max(width, pixels_for(crop.width, picture.width, picture.crop.width))
    height = max(height, pixels_for(crop.height, picture.height, picture.crop.height))
  }

  Rendition { photo, crop, width, height, watermark: :unmarked }
}

// Returns the fewest pixels that `span` can be scaled to, if a `part` of it has to keep `size`.
fn pixels_for(span: u32, size: u32, part: u32) -> u32 {
  require 0 < size <= part
  claim result <= span and (result - 1) * part < size * span <= result * part

  u32((u64(size) * span).ceil_div(part))
}

// A rectangle in a source's pixels. An edge may fall partway through a pixel.
pub data Region { left: F64, top: F64, right: F64, bottom: F64 }

// Returns where `crop` lies in this picture.
pub fn Rendition.region_of(self, crop: Crop) -> Region {
  require @crop.width > 0, @crop.height > 0, @crop.contains(crop)
  claim locates(result, self, crop)

  left = crop.x - @crop.x
  top = crop.y - @crop.y
  Region {
    left: scale(left, @width, @crop.width),
    top: scale(top, @height, @crop.height),
    right: scale(left + crop.width, @width, @crop.width),
    bottom: scale(top + crop.height, @height, @crop.height),
  }
}

// The whole part is worked out in integers, so an edge that's between two pixels is exact, and
// rounding never takes one outside the source.
fn scale(offset: u32, pixels: u32, span: u32) -> F64 {
  require span > 0, offset <= span
  claim is_edge(result, offset, pixels, span)

  product = u64(offset) * pixels
  (whole, rest) = (product / span, product % span)
  prove whole <= pixels
  prove if whole == pixels { rest == 0 }
  prove if rest == 0 { F64(whole) + F64(rest) / F64(span) == F64(whole) }
  prove if whole < pixels { F64(whole) + 1.0 <= F64(pixels) }
  prove 0.0 <= F64(whole) + F64(rest) / F64(span) <= F64(pixels)
  F64(whole) + F64(rest) / F64(span)
}

fn Crop.contains(self, inner: Crop) -> Bool {
  @x <= inner.x
    and @y <= inner.y
    and Int(inner.x) + inner.width <= Int(@x) + @width
    and Int(inner.y) + inner.height <= Int(@y) + @height
}

// Returns the smallest rectangle that contains both.
fn Crop.joined(self, other: Crop) -> Crop {
  proved require max(@x + @width, other.x + other.width) <= u32.max_value()
  proved require max(@y + @height, other.y + other.height) <= u32.max_value()

  (x, y) = (min(@x, other.x), min(@y, other.y))
  right = max(@x + @width, other.x + other.width)
  bottom = max(@y + @height, other.y + other.height)
  Crop { x, y, width: right - x, height: bottom - y }
}

// The terms below state the rules for claims, and share no code with the functions above.

pub spec fn is_possible(picture: Rendition) -> Bool {
  picture.width > 0
    and picture.height > 0
    and 0 < picture.crop.width <= picture.photo.width - picture.crop.x
    and 0 < picture.crop.height <= picture.photo.height - picture.crop.y
}

pub spec fn is_empty(picture: Rendition) -> Bool {
  picture.width * picture.height == 0 or picture.crop.width * picture.crop.height == 0
}

pub spec fn is_enlargement(picture: Rendition) -> Bool {
  not (picture.width <= picture.crop.width and picture.height <= picture.crop.height)
}

spec fn is_inside(crop: Crop, photo: Photo) -> Bool {
  0 < crop.width <= photo.width - crop.x and 0 < crop.height <= photo.height - crop.y
}

// Each of the crop's edges is that edge of one of the pictures.
spec fn is_tight(crop: Crop, pictures: [Rendition]) -> Bool {
  any it in pictures { it.crop.x == crop.x }
    and any it in pictures { it.crop.y == crop.y }
    and any it in pictures { it.crop.x + it.crop.width == crop.x + crop.width }
    and any it in pictures { it.crop.y + it.crop.height == crop.y + crop.height }
}

// **Rule 1.** The source is an unmarked picture of the same photo, and isn't enlarged. It has the
// whole crop, with at least as many pixels for each of the original's, both across and down.
pub spec fn suits(source: Rendition, wanted: Rendition) -> Bool {
  (has, needs) = (source.crop, wanted.crop)
  source.photo == wanted.photo
    and source.watermark == :unmarked
    and source.width <= has.width
    and source.height <= has.height
    and 0 <= needs.x - has.x <= has.width - needs.width
    and 0 <= needs.y - has.y <= has.height - needs.height
    and wanted.width * has.width <= source.width * needs.width
    and wanted.height * has.height <= source.height * needs.height
}

// There's at least one picture, and any source that suits them all suits `wanted` too.
pub spec fn stand_for(pictures: [Rendition], wanted: Rendition) -> Bool {
  pictures.size > 0 and every source: Rendition {
    if every it in pictures { suits(source, it) } { suits(source, wanted) }
  }
}

// **Rule 6.** The two have the same photo, crop and size, so drawing the mark scales nothing.
pub spec fn lacks_only_the_mark(source: Rendition, wanted: Rendition) -> Bool {
  wanted.watermark is :mark(_) and source == Rendition { ..wanted, watermark: :unmarked }
}

// **Rule 4.** Each edge of the region is where that edge of the crop lies in the source.
pub spec fn locates(region: Region, source: Rendition, crop: Crop) -> Bool {
  opaque
  has = source.crop
  is_edge(region.left, crop.x - has.x, source.width, has.width)
    and is_edge(region.top, crop.y - has.y, source.height, has.height)
    and is_edge(region.right, crop.x + crop.width - has.x, source.width, has.width)
    and is_edge(region.bottom, crop.y + crop.height - has.y, source.height, has.height)
}

// The edge is inside the source, and within a 100,000th of a pixel of its true place. It's exact if
// that falls between two pixels.
spec fn is_edge(edge: F64, offset: Int, pixels: u32, span: u32) -> Bool {
  opaque
  span > 0
    and 0 <= offset <= span
    and 0.0 <= edge <= F64(pixels)
    and (edge - place(offset, pixels, span)).abs() <= 1e-5
    and if offset * pixels % span == 0 { edge == F64(offset * pixels / span) }
}

// Where `offset` ends up when `span` is scaled to `pixels`.
spec fn place(offset: Int, pixels: u32, span: u32) -> F64 { F64(offset) * F64(pixels) / F64(span) }

spec fn shows(picture: Rendition, x: Int, y: Int) -> Bool {
  0 <= x - picture.crop.x < picture.crop.width and 0 <= y - picture.crop.y < picture.crop.height
}

// The harm that rule 1 is there to stop: a picture with a part missing, or one that's blown up.
pub proof fn nothing_is_lost(source: Rendition, wanted: Rendition, x: Int, y: Int) {
  require is_possible(wanted), suits(source, wanted)

  claim if shows(wanted, x, y) { shows(source, x, y) }
  claim wanted.width <= source.width and wanted.height <= source.height
}

// Whatever a picture suits, its own source suits too.
pub proof fn suits_is_transitive(source: Rendition, middle: Rendition, wanted: Rendition) {
  require is_possible(middle), suits(source, middle), suits(middle, wanted)

  claim suits(source, wanted)
}

pub proof fn more_stand_for_as_much(fewer: [Rendition], more: [Rendition]) {
  require every it in fewer { more.has(it) }

  claim every wanted: Rendition {
    if stand_for(fewer, wanted) { stand_for(more, wanted) }
  }
}

pub proof fn enlargements_have_no_source(wanted: Rendition) {
  claim every source: Rendition {
    if is_possible(wanted) and suits(source, wanted) { not is_enlargement(wanted) }
  }
}

// The harm that a wrong region would do: the server reads outside the source, or blows up a part of
// it that's too small.
pub proof fn region_is_enough(source: Rendition, wanted: Rendition, region: Region) {
  require is_possible(wanted), suits(source, wanted), locates(region, source, wanted.crop)

  claim 0.0 <= region.left < region.right <= F64(source.width)
  claim 0.0 <= region.top < region.bottom <= F64(source.height)
  claim region.right - region.left >= F64(wanted.width) - 1e-4
  claim region.bottom - region.top >= F64(wanted.height) - 1e-4

  (has, needs) = (source.crop, wanted.crop)
  (x, y) = (u32(needs.x - has.x), u32(needs.y - has.y))
  lie_apart(region.left, region.right, x, needs.width, source.width, has.width, wanted.width)
  lie_apart(region.top, region.bottom, y, needs.height, source.height, has.height, wanted.height)
}

proof fn lie_apart(near: F64, far: F64, at: u32, length: u32, pixels: u32, span: u32, size: u32) {
  require is_edge(near, at, pixels, span), is_edge(far, at + length, pixels, span)
  require 0 < size, size * span <= pixels * length

  claim 0.0 <= near < far <= F64(pixels) and far - near >= F64(size) - 1e-4

  (whole, rest) = (u32(length * pixels / span), u32(length * pixels % span))
  prove length * pixels == whole * span + rest
  prove place(at + length, pixels, span) - place(at, pixels, span) >= F64(whole) - 1e-5
  prove far - near >= F64(whole) - 5e-5
  prove whole >= size
  prove F64(whole) >= F64(size)
}
