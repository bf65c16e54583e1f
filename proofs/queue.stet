part of queue

proof fn splits_at<T: Owned>(pages: [Page<T>], index: Int) {
  claim if 0 <= index < pages.size {
    identical(
      entries_of(pages),
      entries_of(pages[..index]) + pages[index].entries() + entries_of(pages[index + 1..]),
    )
  }
}

// A number can only be in the first page that doesn't end below it.
proof fn finds_page<T: Owned>(queue: Queue<T>, index: Int, number: Int) {
  spec pages = queue.pages

  require 0 <= index <= pages.size
  require index == 0 or (pages[index - 1].entries().last() is some(last) and last.key < number)
  require index == pages.size
    or (pages[index].entries().last() is some(last) and last.key >= number)

  spec front = entries_of(pages[..index])
  claim every entry in front { entry.key < number }
  claim if index < pages.size {
    back = entries_of(pages[index + 1..]) + queue.newest.entries()
    identical(queue.entries(), front + pages[index].entries() + back)
      and every entry in back { entry.key > number }
  }
}

spec fn has_removed<T: Owned>(
  after: [Entry<Int, T>],
  before: [Entry<Int, T>],
  number: Int,
) -> Bool {
  if before.find_where(entry => entry.key == number) is some(index) {
    identical(after, before.without(index))
  } else {
    identical(after, before)
  }
}

proof fn removes_within<T: Owned>(
  front: [Entry<Int, T>],
  page: [Entry<Int, T>],
  back: [Entry<Int, T>],
  left: [Entry<Int, T>],
  number: Int,
) {
  spec all = front + page + back

  require rises(all) and has_removed(left, page, number)
  require every entry in front { entry.key < number }
  require every entry in back { entry.key > number }

  spec found = all.find_where(entry => entry.key == number)
  claim if page.find_where(entry => entry.key == number) is some(index) {
    found is some(at) and at == front.size + index
  } else {
    found is none
  }

  claim has_removed(front + left + back, all, number)
  claim rises(front + left + back)
}

proof fn removes_key<T: Owned>(page: Page<T>, number: Int) {
  require page.is_valid()

  claim has_removed(sorted.without_key(page.entries(), number), page.entries(), number)

  page.is_ascending_when_valid()
  all = page.entries()
  counts_below(all, number)
  if all.find_where(entry => entry.key == number) is some(index) {
    prove sorted.count_below(all, number) == index
    prove sorted.count_up_to(all, number) == index + 1
  }
}

proof fn counts_below<T: Owned>(all: [Entry<Int, T>], number: Int) {
  spec count = sorted.count_below(all, number)
  claim every i in 0..count { all[i].key < number }
  claim count == all.size or all[count].key >= number

  if all.size > 0 { counts_below(all[1..], number) }
}
