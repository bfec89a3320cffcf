import ./samples { ann, marked, small }

// The claims on `run` are about the calls of it that return.
test "a run logs each call with its instructions, and goes on after a ticket is misused" {
  ask = Call.request(ann, marked(small))
  log = run(each(0, 1), [
    ask,
    ask,
    :finish(1, :rendered),
    :finish(2, :rendered),
    ask,
    :disconnect(ann.visitor),
    ask,
    :withdraw(ann),
    :withdraw(ann),
  ])

  expect log.map(step => step.instructions.size) == [1, 0, 1, 1, 1, 1, 1, 2, 0]
  expect log[3].instructions is [:reply(reply)] and reply.answer == :picture(2)
  expect log[5].instructions == [:cancel(3)]
}
