// Pictures and orders that several of the C tests use.
#ifndef SAMPLES_H
#define SAMPLES_H

#include "renditions.h"

static inline renditions_Photo photo(uint64_t id) { return (renditions_Photo){id, 6000, 4000}; }

// These three are unmarked.
static inline renditions_Rendition cropped(renditions_Photo original, renditions_Crop crop, uint32_t width, uint32_t height) {
  return (renditions_Rendition){original, crop, width, height, {.kind = renditions_Watermark_unmarked}};
}

static inline renditions_Rendition unscaled(renditions_Photo original, renditions_Crop crop) {
  return cropped(original, crop, crop.width, crop.height);
}

static inline renditions_Rendition whole(renditions_Photo original, uint32_t width, uint32_t height) {
  return cropped(original, (renditions_Crop){0, 0, original.width, original.height}, width, height);
}

static inline renditions_Rendition marked(renditions_Rendition picture, uint64_t mark) {
  picture.watermark = (renditions_Watermark){renditions_Watermark_mark, .mark = mark};
  return picture;
}

// The orders in which to go through the numbers below a size.
typedef enum { FORWARD, BACKWARD, SCATTERED, ORDERS } Order;

// 7,919 is a prime, so its multiples reach each number once, unless it divides `size`.
static inline long scattered(long n, long size) { return n * 7919 % size; }

static inline long nth_in(Order order, long n, long size) {
  return order == FORWARD ? n : order == BACKWARD ? size - 1 - n : scattered(n, size);
}

#endif
