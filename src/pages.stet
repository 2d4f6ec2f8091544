// Stores a list for each frame, cut into pages. The store writes the whole of each row that a
// change touches, so this keeps a step on a large frame from rewriting megabytes.
import server/store
import ./names { Name }

const page_size = 32

pub data Page<T> { items: List<T> }

// The key is the frame's name and the page's number, from 0.
pub type Pages<T: Copy + Owned> = store.Table<(Name, Int), Page<T>>

pub fn load<T: Copy + Owned>(pages: Pages<T>, frame: Name) -> List<T> {
  var items = List<T>()
  for row in pages.all().under(frame) { items.append(row.value().items) }
  items
}

// Writes only the pages that differ.
pub fn save<T: Copy + Owned + Equal>(edit pages: Pages<T>, frame: Name, items: [T]) {
  var number = 0
  for chunk in items.chunks(page_size) {
    is_saved = pages.read((frame, number), page => page.items == chunk) == true
    if not is_saved { pages.put((frame, number), Page { items: chunk }) }
    number += 1
  }

  for key in pages.all().under(frame).from((frame, number)).keys() { pages.remove(key) }
}
