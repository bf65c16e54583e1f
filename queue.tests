// Numbers have gaps, as a channel's do when others send too.
fn queue_of(count: Int) -> Queue<Int> {
  var queue = Queue<Int>.new()
  for item in 0..count { queue.add(2 * item, item) }
  queue
}

fn drain(edit queue: Queue<Int>) -> List<Int> {
  var items = List<Int>()
  while not queue.is_empty() {
    first = queue.first()?.value
    entry = queue.pop_first() else panic("the queue isn't empty")
    expect entry.value == first and entry.key == 2 * entry.value
    items.push(entry.value)
  }

  expect queue.first() is none and queue.pop_first() is none and queue.pages.is_empty()
  items
}

test "items leave in order, around the end of a page" {
  count = each(0, 1, page_size, page_size + 1, 2 * page_size + 1)
  var queue = queue_of(count)
  expect drain(edit queue) == List.filled_by(count, item => item)
}

test "any run of items can leave early, even a whole page" {
  count = 3 * page_size + 2
  (start, end) = each(
    (0, page_size),
    (page_size - 1, page_size + 1),
    (page_size, 2 * page_size),
    (2 * page_size - 1, count),
  )

  var queue = queue_of(count)
  for item in start..end {
    expect queue.remove(2 * item + 1) is none
    expect queue.remove(2 * item) == item and queue.remove(2 * item) is none
  }

  queue.add(2 * count, count)
  expect drain(edit queue)
    == List.filled_by(count + 1, item => item).filter(item => item < start or item >= end)
}
