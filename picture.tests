import ./samples { cropped, whole }

const most: u32 = 0xffff_ffff

test "a picture and its crop need pixels" {
  empty = each(whole(0, 1), whole(1, 0), cropped(0, 0, 0, 1, 1, 1), cropped(0, 0, 1, 0, 1, 1))
  expect empty.flaw() == :no_pixels
}

test "a crop may touch the photo's edges, but not cross them" {
  expect whole(1, 1).flaw() is none
  expect cropped(5999, 3999, 1, 1, most, most).flaw() is none
  expect cropped(5999, 0, 2, 1, 1, 1).flaw() == :crop_outside_photo
  expect cropped(0, 3999, 1, 2, 1, 1).flaw() == :crop_outside_photo
}

test "a crop can't wrap around into the photo" {
  expect cropped(most, most, 2, 2, 1, 1).flaw() == :crop_outside_photo
}
