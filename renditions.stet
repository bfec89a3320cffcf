// Merges overlapping requests for resized photographs into shared jobs.
