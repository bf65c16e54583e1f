// A queue of numbered items, any of which can leave before its turn.
part proofs/queue

import sorted { Entry, SortedMap }

// A SortedMap shifts its list of blocks whenever one empties, which shows once it has millions of
// entries. So a long queue is kept in pages of at most this many.
const page_size = 65_536

type Page<T: Owned> = SortedMap<Int, T>

pub type Queue<T: Owned> {
  pages: List<Page<T>> = [],  // From oldest to newest. A queue that stays short has none.
  newest: Page<T> = SortedMap.new(),
}
  claim @newest.is_valid()
  claim every page in @pages { page.is_valid() and page.entries().size > 0 }
  claim rises(@entries())

pub fn Queue.new() -> Queue<T> {
  claim result.entries().size == 0

  Queue {}
}

pub fn Queue.is_empty(self) -> Bool {
  claim result == (@entries().size == 0)

  @pages.is_empty() and @newest.is_empty()
}

pub fn Queue.first(self) -> read Entry<Int, T>? {
  claim (result is none) == (@entries().size == 0)
  claim if result is some(entry) { identical(entry, @entries()[0]) }

  proof splits_at(@pages, 0)
  if @pages.first() is some(page) { page.first() } else { @newest.first() }
}

// Each item's number has to be higher than those before it.
pub fn Queue.add(edit self, number: Int, take item: T) {
  proved require every entry in @entries() { entry.key < number }

  claim identical(@entries(), (old self).entries() + [Entry { key: number, value: old item }])

  if @newest.size >= page_size { @pages.push(replace(edit @newest, SortedMap.new())) }
  _ = @newest.put(number, item)
}

pub fn Queue.pop_first(edit self) -> Entry<Int, T>? {
  claim identical(
    (old self).entries(),
    if result is some(entry) { [entry] + @entries() } else { [] },
  )
  claim if result is none { @entries().size == 0 }

  edit page = @pages.first() else return @newest.pop_first()
  entry = page.pop_first()
  proof splits_at(@pages, 0)
  if page.is_empty() { _ = @pages.remove(0) }
  prove entry is some(oldest) and identical((old self).entries(), [oldest] + @entries())
  entry
}

// Returns none if no item has that number.
pub fn Queue.remove(edit self, number: Int) -> T? {
  spec before = (old self).entries()
  claim if before.find_where(entry => entry.key == number) is some(index) {
    identical(result, some(before[index].value)) and identical(@entries(), before.without(index))
  } else {
    result is none and identical(@entries(), before)
  }

  index = @pages.partition_point(page => page.last() is some(last) and last.key < number)
  proof finds_page(self, index, number)
  edit page = @pages.get(index) else {
    proof removes_key(@newest, number)
    item = @newest.remove(number)
    proof removes_within(entries_of(@pages), (old @newest).entries(), [], @newest.entries(), number)
    return item
  }

  spec front = entries_of(old @pages[..index])
  spec back = entries_of(old @pages[index + 1..]) + old @newest.entries()
  proof removes_key(page, number)
  item = page.remove(number)
  spec left = page.entries()
  proof removes_within(front, (old @pages)[index].entries(), back, left, number)
  proof splits_at(@pages, index)
  if page.is_empty() { _ = @pages.remove(index) }
  prove identical(@entries(), front + left + back)
  item
}

// The items with their numbers, from oldest to newest.
pub spec fn Queue.entries(self) -> List<Entry<Int, T>> {
  opaque

  entries_of(@pages) + @newest.entries()
}

spec fn entries_of<T: Owned>(pages: [Page<T>]) -> List<Entry<Int, T>> {
  pages.flat_map(page => page.entries())
}

spec fn rises<T: Owned>(entries: [Entry<Int, T>]) -> Bool {
  every j in 0..entries.size {
    every i in 0..j { entries[i].key < entries[j].key }
  }
}
