// Pictures that several files of tests use.

import ./picture { Crop, Photo, Rendition }

pub const heron = Photo { id: 1, width: 6000, height: 4000 }

// An unmarked crop of the heron.
pub fn cropped(x: u32, y: u32, across: u32, down: u32, width: u32, height: u32) -> Rendition {
  crop = Crop { x, y, width: across, height: down }
  Rendition { photo: heron, crop, width, height, watermark: :unmarked }
}

// The whole heron, unmarked.
pub fn whole(width: u32, height: u32) -> Rendition { cropped(0, 0, 6000, 4000, width, height) }

pub fn marked(rendition: Rendition, mark: u64 = 7) -> Rendition {
  Rendition { ..rendition, watermark: :mark(mark) }
}
