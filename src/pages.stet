// Stores a list for each frame, cut into pages. The store writes the whole of each row that a
// change touches, so this keeps a step on a large frame from rewriting megabytes.
import server/store
import ./names { Name }

const page_size = 32

pub data Page<T> { items: List<T> }

// The key is the frame's name and the page's number, from 0.
pub type Pages<T: Copy + Owned> = store.Table<(Name, Int), Page<T>>

pub fn load<T: Copy + Owned>(pages: Pages<T>, frame: Name) -> List<T> {
  claim every saved: List<T> {
    if holds(pages, frame, saved) { identical(result, saved) }
  }

  var items = List<T>(), number = 0
  while pages.get((frame, number)) is some(page) {
    invariant every saved: List<T> {
      if holds(pages, frame, saved) {
        number <= page_count(saved.size)
          and identical(items[..], saved[..min(number * page_size, saved.size)])
      }
    }

    items.append(page.items)
    number += 1
  }

  items
}

// Writes only the pages that differ.
pub fn save<T: Copy + Owned + Equal>(edit pages: Pages<T>, frame: Name, items: [T]) {
  claim holds(pages, frame, items)
  claim differs_only_for(pages, old pages, frame)

  count = items.size.ceil_div(page_size)
  for number in 0..count {
    invariant every done in 0..number { has_page(pages, frame, items, done) }
    invariant differs_only_for(pages, old pages, frame)

    chunk = items[number * page_size..min((number + 1) * page_size, items.size)]
    is_saved = pages.read((frame, number), page => page.items == chunk) == true
    if not is_saved { pages.put((frame, number), Page { items: chunk }) }
  }

  stale = pages.all().under(frame).from((frame, count)).keys()
  spec written = pages
  prove every key in stale { key.0 == frame and key.1 >= count }
  prove pages.row((frame, count)) is none or stale.has((frame, count))
  for at, key in stale {
    invariant every other: (Name, Int) {
      identical(pages.row(other), if stale[..at].has(other) { none } else { written.row(other) })
    }

    pages.remove(key)
  }
}

// Whether the frame's pages hold just these items.
pub spec fn holds<T: Copy + Owned>(pages: Pages<T>, frame: Name, items: [T]) -> Bool {
  every number in 0..page_count(items.size) { has_page(pages, frame, items, number) }
    and pages.row((frame, page_count(items.size))) is none
}

spec fn page_count(item_count: Int) -> Int { item_count.ceil_div(page_size) }

spec fn has_page<T: Copy + Owned>(pages: Pages<T>, frame: Name, items: [T], number: Int) -> Bool {
  0 <= number < page_count(items.size)
    and pages.row((frame, number)) is some(page)
    and identical(
      page.items[..],
      items[number * page_size..min((number + 1) * page_size, items.size)],
    )
}

pub spec fn differs_only_for<T: Copy + Owned>(now: Pages<T>, was: Pages<T>, frame: Name) -> Bool {
  every key: (Name, Int) { key.0 == frame or identical(now.row(key), was.row(key)) }
}
