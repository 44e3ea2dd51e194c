// Finds and counts the items that a listing may show.

import ../folders { Item }
import ./search

// Whether deleted items are hidden, and how they're found. A tally is what `tally` returns.
pub type Hiding = nothing | by_reading | by_tally([Size])

pub data View<T: Item> { items: [T], hiding: Hiding }

// Returns how many items that aren't deleted come before each position, and then their total. It
// stays level across a run of deleted items, so a search can leap over those.
pub fn tally<T: Item>(items: [T]) -> List<Size> {
  var live_before = List<Size>(), live: Size = 0
  live_before.reserve(items.size + 1)
  live_before.push(live)
  for item in items {
    if not item.is_deleted() { live += 1 }
    live_before.push(live)
  }

  live_before
}

// Returns the position of the first visible item in start..end.
pub fn View.first_visible(self, start: Size, end: Size) -> Size? {
  require start <= end <= @items.size

  if start == end { return none }
  match @hiding {
    :nothing => start
    :by_reading => start + try @items[start..end].find_where(item => not item.is_deleted())
    :by_tally(live_before) => {
      rise = search.run_end(live_before, start + 1, end + 1, live => live == live_before[start])
      if rise <= end { rise - 1 } else { none }
    }
  }
}

// Returns the position of the last visible item in start..end.
pub fn View.last_visible(self, start: Size, end: Size) -> Size? {
  require start <= end <= @items.size

  if start == end { return none }
  match @hiding {
    :nothing => end - 1
    :by_reading => start + try @items[start..end].find_last_where(item => not item.is_deleted())
    :by_tally(live_before) => {
      rise = search.run_start(live_before, start, end, live => live == live_before[end])
      if start < rise { rise - 1 } else { none }
    }
  }
}

pub fn View.count_visible(self, start: Size, end: Size) -> Size {
  require start <= end <= @items.size

  match @hiding {
    :nothing => end - start
    :by_reading => @items[start..end].count(item => not item.is_deleted())
    :by_tally(live_before) => live_before[end] - live_before[start]
  }
}
