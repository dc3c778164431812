test "a full inbox drops its oldest samples, and says how many" {
  var inbox = Inbox()
  expect inbox.add([1, 2, 3], 4) == 0
  expect inbox.add([4, 5], 4) == 1
  expect inbox.waiting() == [2, 3, 4, 5]

  expect inbox.add([6, 7, 8, 9, 10, 11], 4) == 6
  expect inbox.waiting() == [8, 9, 10, 11]
}

type Step = add(List<i16>) | remove(u8)

test "an inbox agrees with a plain list" (steps: List<Step>, capacity: u8) {
  var inbox = Inbox(), model = List<i16>()
  for step in steps {
    match step {
      :add(samples) => {
        _ = inbox.add(samples, capacity)
        model.extend(samples)
        while model.size > capacity { model.remove(0) }
      }
      :remove(count) => if count <= model.size {
        inbox.remove(count)
        model.remove_range(0, count)
      }
    }

    expect inbox.waiting() == model
  }
}
