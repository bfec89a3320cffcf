import ./picture { cover }
import ./samples { ann, bo, cy, heron, large, marked, medium, small }

test "a request that's queued late goes by when it first arrived" {
  var waiters = Waiters.new()
  waiters.add(ann, small, :job(1))
  expect waiters.first_in_queue() is none

  waiters.add(bo, large, :any_decode)
  waiters.move(ann, :own_decode)
  expect waiters.first_in_queue() == ann
    and waiters.queue_size() == 2
    and not waiters.any_await_job(1)

  _ = waiters.remove(ann)
  expect waiters.first_in_queue() == bo and not waiters.any_await_own_decode(small)

  waiters.move(bo, :job(2))
  expect waiters.queue_size() == 0 and waiters.pictures_to_cover(heron) == []
}

test "a decode serves what it can make, but a retry only with its very picture" {
  var waiters = Waiters.new()
  waiters.add(ann, large, :any_decode)
  waiters.add(bo, marked(small), :any_decode)
  waiters.add(cy, medium, :own_decode)
  expect waiters.search_queue(large) == [ann, bo]
  expect waiters.search_queue(medium) == [bo, cy]
  expect waiters.search_queue(marked(large)) == []
  expect cover(waiters.pictures_to_cover(heron)) == large

  _ = waiters.remove(ann)
  expect waiters.pictures_to_cover(heron) == [marked(small)]
}
