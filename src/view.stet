// Searches the items, however they're kept, and finds and counts those that a listing may show.

import ../folders { Item }
import ./opaque_item { is_deleted, key_of, read_key }
import ./search
import ./tree { Tree }

// What `tally` returns. Its order is stated here and not on View, because a test or `stet run`
// tests a `where` each time that a value is built, and a View is built for every page.
pub type Tally = List<Size> where it.is_sorted()

// How the items are kept, which decides how they're searched and how the deleted ones are found.
pub type Source<T: Item> = plain([T]) | tallied([T], read Tally) | tree(read Tree<T>)

pub fn Source.tally_fits(self) -> Bool {
  if self is :tallied(items, live_before) { live_before.size == items.size + 1 } else { true }
}

pub type View<T: Item> { pub readonly source: Source<T>, pub readonly hides_deleted: Bool }
  where source.tally_fits()

pub spec fn View.items(self) -> [T] {
  opaque

  match @source {
    :plain(items) | :tallied(items, _) => items
    :tree(tree) => tree.items()
  }
}

// The claims below have this as a condition. As a `proved require` of `View.new`, it would make
// each importer's release prove the whole listing again.
pub spec fn View.is_sound(self) -> Bool {
  if @source is :tallied(items, live_before) { is_tally(live_before, items) }
}

pub spec fn View.shows(self, at: Int) -> Bool {
  0 <= at < @items().size and not (@hides_deleted and is_deleted(@items()[at]))
}

pub spec fn is_tally<T: Item>(live_before: [Size], items: [T]) -> Bool {
  live_before.size == items.size + 1 and every at in 0..=items.size {
    live_before[at] == items[..at].count(item => not is_deleted(item))
  }
}

pub fn View.new(source: Source<T>, hides_deleted: Bool) -> View<T> {
  require source.tally_fits()
  claim identical(result.source, source) and result.hides_deleted == hides_deleted

  View { source, hides_deleted }
}

// Returns how many items that aren't deleted come before each position, and then their total. It
// stays level across a run of deleted items, so a search can leap over those.
pub fn tally<T: Item>(items: [T]) -> Tally {
  // Index's `where` needs this, and an importer's release mustn't have to get it from `is_tally`.
  claim result.size == items.size + 1
  claim is_tally(result, items)

  var live_before = List<Size>(), live: Size = 0
  live_before.reserve(items.size + 1)
  live_before.push(live)
  for at, item in items {
    invariant is_tally(live_before, items[..at]) and live == live_before[at]

    if not item.is_deleted() { live += 1 }
    live_before.push(live)
  }

  live_before
}

pub fn View.size(self) -> Size {
  claim result == @items().size

  match @source {
    :plain(items) | :tallied(items, _) => items.size
    :tree(tree) => tree.size()
  }
}

pub fn View.key_at(self, at: Size) -> [u8] {
  require at < @size()
  claim result == key_of(@items()[at])

  match @source {
    :plain(items) | :tallied(items, _) => read_key(items[at])
    :tree(tree) => read_key(tree.item_at(at))
  }
}

// Returns the first position in start..end whose key doesn't sort before this one, or else `end`.
pub fn View.seek(self, start: Size, end: Size, key: [u8]) -> Size {
  require start <= end <= @size()
  claim start <= result <= end
  claim result == start or key_of(@items()[result - 1]) < key
  claim result == end or key <= key_of(@items()[result])

  match @source {
    :plain(items) | :tallied(items, _) => {
      start + items[start..end].partition_point(item => read_key(item) < key)
    }
    :tree(tree) => tree.partition_point(start, end, item => read_key(item) < key)
  }
}

// Returns the position just after the run that begins at `start`. In start..end, the keys that
// belong to the run have to come before those that don't.
pub fn View.run_end(self, start: Size, end: Size, belongs: fn([u8]) -> Bool) -> Size {
  require start <= end <= @size()
  claim start <= result <= end
  claim result == start or belongs(key_of(@items()[result - 1]))
  claim result == end or not belongs(key_of(@items()[result]))

  match @source {
    :plain(items) | :tallied(items, _) =>
      search.run_end(items, start, end, item => belongs(read_key(item)))
    :tree(tree) => tree.partition_point(start, end, item => belongs(read_key(item)))
  }
}

// Returns the first position of the run that stops just before `end`. In start..end, the keys that
// belong to the run have to come after those that don't.
pub fn View.run_start(self, start: Size, end: Size, belongs: fn([u8]) -> Bool) -> Size {
  require start <= end <= @size()
  claim start <= result <= end
  claim result == end or belongs(key_of(@items()[result]))
  claim result == start or not belongs(key_of(@items()[result - 1]))

  match @source {
    :plain(items) | :tallied(items, _) =>
      search.run_start(items, start, end, item => belongs(read_key(item)))
    :tree(tree) => tree.partition_point(start, end, item => not belongs(read_key(item)))
  }
}

// Returns the position of the first visible item in start..end.
pub fn View.first_visible(self, start: Size, end: Size) -> Size? {
  require start <= end <= @size()
  claim if result is some(first) { start <= first < end }
  claim if @is_sound() and result is some(first) { @shows(first) }
  claim if @is_sound() {
    every at in start..(result else end) { not @shows(at) }
  }

  if start == end { return none }
  if not @hides_deleted { return start }
  match @source {
    :plain(items) => start + try items[start..end].find_where(item => not item.is_deleted())
    :tallied(_, live_before) => {
      live_so_far = live_before[start]
      if live_before[start + 1] != live_so_far { return start }  // The usual case needs no search.
      rise = search.run_end(live_before, start + 1, end + 1, live => live == live_so_far)
      if rise <= end { rise - 1 } else { none }
    }
    :tree(tree) => tree.first_live(start, end)
  }
}

// Returns the position of the last visible item in start..end.
pub fn View.last_visible(self, start: Size, end: Size) -> Size? {
  require start <= end <= @size()
  claim if result is some(last) { start <= last < end }
  claim if @is_sound() and result is some(last) { @shows(last) }
  claim every at in start..end {
    if @is_sound() and @shows(at) { result is some(last) and at <= last }
  }

  if start == end { return none }
  if not @hides_deleted { return end - 1 }
  match @source {
    :plain(items) => start + try items[start..end].find_last_where(item => not item.is_deleted())
    :tallied(_, live_before) => {
      live_so_far = live_before[end]
      rise = search.run_start(live_before, start, end, live => live == live_so_far)
      if start < rise { rise - 1 } else { none }
    }
    :tree(tree) => tree.last_live(start, end)
  }
}

pub fn View.count_visible(self, start: Size, end: Size) -> Size {
  require start <= end <= @size()
  claim if @is_sound() {
    result == @items()[start..end].count(item => not (@hides_deleted and is_deleted(item)))
  }

  if not @hides_deleted { return end - start }
  match @source {
    :plain(items) => items[start..end].count(item => not item.is_deleted())
    :tallied(_, live_before) => live_before[end] - live_before[start]
    :tree(tree) => tree.count_live(start, end)
  }
}
