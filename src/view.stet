// Finds and counts the items that a listing may show.

import ../folders { Item }
import ./search

// What `tally` returns. Its order is stated here and not on View, because a test or `stet run`
// tests a `where` each time that a value is built, and a View is built for every page.
pub type Tally = List<Size> where it.is_sorted()

// Whether deleted items are hidden, and how they're found.
pub type Hiding = nothing | by_reading | by_tally(read Tally)

pub fn Hiding.fits(self, item_count: Size) -> Bool {
  if self is :by_tally(live_before) { live_before.size == item_count + 1 } else { true }
}

pub type View<T: Item> { pub readonly items: [T], pub readonly hiding: Hiding }
  where hiding.fits(items.size)
  claim if @hiding is :by_tally(live_before) { is_tally(live_before, @items) }

pub spec fn View.shows(self, at: Int) -> Bool {
  0 <= at < @items.size and (@hiding is :nothing or not @items[at].is_deleted())
}

pub spec fn is_tally<T: Item>(live_before: [Size], items: [T]) -> Bool {
  live_before.size == items.size + 1 and every at in 0..=items.size {
    live_before[at] == items[..at].count(item => not item.is_deleted())
  }
}

pub fn View.new(items: [T], hiding: Hiding) -> View<T> {
  require hiding.fits(items.size)
  proved require if hiding is :by_tally(live_before) { is_tally(live_before, items) }

  View { items, hiding }
}

// Returns how many items that aren't deleted come before each position, and then their total. It
// stays level across a run of deleted items, so a search can leap over those.
pub fn tally<T: Item>(items: [T]) -> Tally {
  claim is_tally(result, items)

  var live_before = List<Size>(), live: Size = 0
  live_before.reserve(items.size + 1)
  live_before.push(live)
  for at, item in items {
    invariant is_tally(live_before, items[..at]) and live == live_before[at]

    if not item.is_deleted() { live += 1 }
    live_before.push(live)
  }

  live_before
}

// Returns the position of the first visible item in start..end.
pub fn View.first_visible(self, start: Size, end: Size) -> Size? {
  require start <= end <= @items.size
  claim if result is some(first) { start <= first < end }
  claim if result is some(first) { @shows(first) }
  claim every at in start..(result else end) { not @shows(at) }

  if start == end { return none }
  match @hiding {
    :nothing => start
    :by_reading => start + try @items[start..end].find_where(item => not item.is_deleted())
    :by_tally(live_before) => {
      live_so_far = live_before[start]
      rise = search.run_end(live_before, start + 1, end + 1, live => live == live_so_far)
      if rise <= end { rise - 1 } else { none }
    }
  }
}

// Returns the position of the last visible item in start..end.
pub fn View.last_visible(self, start: Size, end: Size) -> Size? {
  require start <= end <= @items.size
  claim if result is some(last) { start <= last < end }
  claim if result is some(last) { @shows(last) }
  claim every at in start..end {
    if @shows(at) { result is some(last) and at <= last }
  }

  if start == end { return none }
  match @hiding {
    :nothing => end - 1
    :by_reading => start + try @items[start..end].find_last_where(item => not item.is_deleted())
    :by_tally(live_before) => {
      live_so_far = live_before[end]
      rise = search.run_start(live_before, start, end, live => live == live_so_far)
      if start < rise { rise - 1 } else { none }
    }
  }
}

pub fn View.count_visible(self, start: Size, end: Size) -> Size {
  require start <= end <= @items.size
  claim result == @items[start..end].count(item => @hiding is :nothing or not item.is_deleted())

  match @hiding {
    :nothing => end - start
    :by_reading => @items[start..end].count(item => not item.is_deleted())
    :by_tally(live_before) => live_before[end] - live_before[start]
  }
}
