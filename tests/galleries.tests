// Makes up the pictures that random traffic asks for.

import random
import ../picture { Crop, Photo, Rendition, Watermark }

const most = 0xffff_ffff
const watermarks: [Watermark; 4] = [:unmarked, :unmarked, :mark(0), :mark(1)]

pub type Gallery = tiny | tiled | varied

pub fn Gallery.pictures(self, edit rng: random.Rng) -> List<Rendition> {
  size = 2 + rng.below(20)
  match self {
    :tiny => List.filled_by(size, _ => tiny_picture(edit rng))
    :tiled => List.filled_by(30, _ => tile(edit rng))
    :varied => {
      var pictures: List<Rendition> = [whole_photo(edit rng)]
      while pictures.size < size {
        earlier = pictures[rng.below(pictures.size)]
        picture = if rng.chance(0.15) { whole_photo(edit rng) } else { near(earlier, edit rng) }
        pictures.push(picture)

        // If the picture is unmarked, it's this one's twin.
        if rng.chance(0.3) { pictures.push(Rendition { ..picture, watermark: :mark(0) }) }
      }

      pictures
    }
  }
}

// Photos are 4 pixels square, so that crops often contain each other.
fn tiny_picture(edit rng: random.Rng) -> Rendition {
  (x, y) = (rng.below(4) / 3, rng.below(4) / 3)
  crop = Crop {
    x: u32(x),
    y: u32(y),
    width: u32(4 - rng.below(3)),
    height: u32(4 - y - rng.below(2)),
  }

  Rendition {
    photo: Photo { id: u64(rng.below(5) / 4), width: 4, height: 4 },
    crop,
    width: u32(rng.below(5)),
    height: u32(1 + rng.below(4)),
    watermark: watermarks[rng.below(4)],
  }
}

// All or half of a photo, at one of three scales, so that a cover is often a picture that's
// wanted.
fn tile(edit rng: random.Rng) -> Rendition {
  (x, across) = [(0, 8), (0, 4), (4, 4)][rng.below(3)]
  shrink = [1, 2, 4][rng.below(3)]
  Rendition {
    photo: Photo { id: u64(rng.below(2)), width: 8, height: 4 },
    crop: Crop { x: u32(x), y: 0, width: u32(across), height: 4 },
    width: u32(across / shrink),
    height: u32(4 / shrink),
    watermark: watermarks[rng.below(4)],
  }
}

// A photo of any shape, from a few pixels to the largest there can be.
fn whole_photo(edit rng: random.Rng) -> Rendition {
  photo = Photo { id: u64(rng.below(2)), width: side(edit rng), height: side(edit rng) }
  Rendition {
    photo,
    crop: Crop { x: 0, y: 0, width: photo.width, height: photo.height },
    width: up_to(photo.width, edit rng),
    height: up_to(photo.height, edit rng),
    watermark: :unmarked,
  }
}

fn side(edit rng: random.Rng) -> u32 {
  (low, high) = [(1, 8), (100, 8000), (1, most), (most - 1, most)][rng.below(4)]
  u32(rng.between(low, high))
}

// A picture that can be made from `source`, often only just, or else one that misses in one way.
fn near(source: Rendition, edit rng: random.Rng) -> Rendition {
  (x, across, width) = part(source.crop.x, source.crop.width, source.width, edit rng)
  (y, down, height) = part(source.crop.y, source.crop.height, source.height, edit rng)
  var picture = Rendition {
    photo: source.photo,
    crop: Crop { x, y, width: across, height: down },
    width,
    height,
    watermark: watermarks[rng.below(4)],
  }

  match rng.below(20) {
    0 => spoil(edit picture.photo.width, edit rng)
    1 => spoil(edit picture.photo.height, edit rng)
    2 => spoil(edit picture.crop.x, edit rng)
    3 => spoil(edit picture.crop.y, edit rng)
    4 => spoil(edit picture.crop.width, edit rng)
    5 => spoil(edit picture.crop.height, edit rng)
    6 => spoil(edit picture.width, edit rng)
    7 => spoil(edit picture.height, edit rng)
    else => {}
  }

  picture
}

// Along one axis, returns the start and length of a part of a crop, and a size to scale it to.
fn part(start: u32, span: u32, pixels: u32, edit rng: random.Rng) -> (u32, u32, u32) {
  length = up_to(span, edit rng)
  offset = span - length - if rng.chance(0.5) { 0 } else { up_to(span - length, edit rng) }
  available = u32(u64(pixels) * length / max(span, 1))
  (start +% offset, length, up_to(max(available, 1), edit rng))
}

// Returns the limit itself half of the time, and 0 only if that's the limit.
fn up_to(limit: u32, edit rng: random.Rng) -> u32 {
  if limit == 0 or rng.chance(0.5) { limit } else { u32(rng.between(1, limit)) }
}

fn spoil(edit number: u32, edit rng: random.Rng) {
  number = [number +% 1, number +% 1, number -% 1, 0, u32(most)][rng.below(5)]
}
