// Turns a picture into a point, with an axis for each thing that a source has to have enough of. A
// source can then make just the pictures whose points are at or below its own on every axis.

part proofs/points

import ./picture { Rendition, is_empty, is_enlargement, suits }

// `point_of` lists them.
pub const axes = 8

pub type Axis = Int where 0 <= it < axes
pub type Point = [u64; axes]

pub fn point_of(picture: Rendition) -> Point {
  proved require not is_empty(picture), not is_enlargement(picture)

  crop = picture.crop
  [
    // How far the crop reaches to the left, up, to the right and down.
    u64(u32.max_value() - crop.x),
    u64(u32.max_value() - crop.y),
    u64(crop.x) + crop.width,
    u64(crop.y) + crop.height,

    // The resolution across and down.
    resolution(picture.width, crop.width),
    resolution(picture.height, crop.height),

    // The crop's size follows from its edges, but lets a search skip many crops that are too large
    // at once.
    u64(crop.width),
    u64(crop.height),
  ]
}

// Returns a number that's in the same order as the fraction `pixels / span`. Two such fractions
// that differ do so by more than 2^-64, so none is rounded onto another.
fn resolution(pixels: u32, span: u32) -> u64 {
  proved require 0 < pixels <= span
  claim result * span < pixels * (1 << 64) <= (result + 1) * span

  u64(((i128(pixels) << 64) - 1) / span)
}

pub fn is_below(point: Point, corner: Point) -> Bool {
  claim result == lies_below(point, corner)

  for axis in 0..axes {
    if point[axis] > corner[axis] { return false }
  }

  true
}

pub spec fn lies_below(point: Point, corner: Point) -> Bool {
  every axis in 0..axes { point[axis] <= corner[axis] }
}
