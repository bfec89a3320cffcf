// Describes the pictures that visitors ask for.

// An original. Give it a new id whenever its pixels change.
pub data Photo { id: u64, width: u32, height: u32 }

// A rectangle in the original's pixels.
pub data Crop { x: u32, y: u32, width: u32, height: u32 }

// The server numbers its own watermarks. `mark` comes first so that a field which C leaves as zero
// asks for mark 0, and doesn't give away an unmarked picture.
pub type Watermark = mark(u64) | unmarked

// A crop of a photo, scaled to `width` by `height` pixels, and then given its watermark.
pub data Rendition { photo: Photo, crop: Crop, width: u32, height: u32, watermark: Watermark }

// Why a rendition can't be made at all.
pub type Flaw = no_pixels | crop_outside_photo

pub fn Rendition.flaw(self) -> Flaw? {
  if @width == 0 or @height == 0 or @crop.width == 0 or @crop.height == 0 { return :no_pixels }

  whole = Crop { x: 0, y: 0, width: @photo.width, height: @photo.height }
  if whole.contains(@crop) { none } else { :crop_outside_photo }
}

fn Crop.contains(self, inner: Crop) -> Bool {
  @x <= inner.x
    and @y <= inner.y
    and Int(inner.x) + inner.width <= Int(@x) + @width
    and Int(inner.y) + inner.height <= Int(@y) + @height
}
