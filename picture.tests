import ./samples { cropped, heron, marked, whole }

const most: u32 = 0xffff_ffff

test "a picture and its crop need pixels" {
  empty = each(whole(0, 1), whole(1, 0), cropped(0, 0, 0, 1, 1, 1), cropped(0, 0, 1, 0, 1, 1))
  expect empty.flaw() == :no_pixels
}

test "a crop may touch the photo's edges, but not cross them" {
  expect whole(1, 1).flaw() is none
  expect cropped(5999, 3999, 1, 1, most, most).flaw() is none
  expect cropped(5999, 0, 2, 1, 1, 1).flaw() == :crop_outside_photo
  expect cropped(0, 3999, 1, 2, 1, 1).flaw() == :crop_outside_photo
}

test "a crop can't wrap around into the photo" {
  expect cropped(most, most, 2, 2, 1, 1).flaw() == :crop_outside_photo
}

test "a source has to have the whole crop" {
  source = cropped(1000, 1000, 2000, 2000, 2000, 2000)
  expect source.can_make(cropped(1000, 1000, 2000, 2000, 10, 10))
  expect source.can_make(cropped(2999, 2999, 1, 1, 1, 1))
  expect not source.can_make(cropped(each(999, 1001), 1000, 2000, 2000, 10, 10))
  expect not source.can_make(cropped(1000, each(999, 1001), 2000, 2000, 10, 10))
}

test "a small picture of a small crop can need more resolution than a large source has" {
  source = whole(3000, 2000)
  expect source.can_make(cropped(0, 0, 200, 200, 100, 100))
  expect not source.can_make(cropped(0, 0, 199, 200, 100, 100))
  expect not source.can_make(cropped(0, 0, 200, 199, 100, 100))
}

test "a source is of the same photo, unmarked and not enlarged" {
  other_photo = Rendition { ..whole(3000, 2000), photo: Photo { ..heron, id: 2 } }
  source = each(other_photo, marked(whole(3000, 2000)), whole(6001, 4000), whole(6000, 4001))
  expect not source.can_make(each(whole(30, 20), marked(whole(30, 20))))
  expect whole(6000, 4000).can_make(marked(whole(30, 20)))
}

test "resolutions are compared exactly at the largest sizes" {
  photo = Photo { id: 1, width: most, height: most }
  source = Rendition { ..cropped(0, 0, most, most, most - 1, most - 1), photo }
  expect source.can_make(Rendition { ..cropped(1, 1, most - 1, most - 1, most - 2, 1), photo })
  expect not source.can_make(Rendition { ..cropped(1, 1, most - 1, most - 1, most - 1, 1), photo })

  edge = F64(most - 1)
  expect source.region_of(source.crop) == Region { left: 0.0, top: 0.0, right: edge, bottom: edge }
}

test "a region is measured in the source's pixels, from its corner" {
  source = cropped(1000, 500, 3000, 2000, 1500, 500)
  region = source.region_of(Crop { x: 1101, y: 901, width: 299, height: 1599 })
  expect region == Region { left: 50.5, top: 100.25, right: 200.0, bottom: 500.0 }
}

test "a region stays inside its source" (span: u32, pixels: u32, a: u32, b: u32) {
  if span == 0 { return }

  (start, end) = (min(min(a, b), span), min(max(a, b), span))
  crop = Crop { x: start, y: start, width: end - start, height: end - start }
  region = cropped(0, 0, span, span, pixels, pixels).region_of(crop)
  expect 0.0 <= region.left <= region.right <= F64(pixels)
  expect 0.0 <= region.top <= region.bottom <= F64(pixels)
}

test "a cover has every crop, and its size is rounded up, across and down separately" {
  pictures = [cropped(100, 200, 300, 300, 100, 100), cropped(600, 700, 500, 500, 100, 250)]
  expect cover(pictures) == cropped(100, 200, 1000, 1000, 334, 500)
  expect cover(pictures.reversed()) == cover(pictures)
}

test "the cover of one picture is its unmarked twin" {
  picture = cropped(7, 11, 301, 203, 100, 99)
  expect cover([each(picture, marked(picture))]) == picture
}

test "a cover is exact at the largest sizes" {
  photo = Photo { id: 1, width: most, height: most }
  corner = Rendition { ..cropped(most - 2, most - 1, 2, 1, 1, 1), photo }
  rest = Rendition { ..cropped(0, 0, most - 1, most - 1, most - 2, 1), photo }
  expect cover([corner, rest]) == Rendition { ..cropped(0, 0, most, most, most - 1, most), photo }
}
