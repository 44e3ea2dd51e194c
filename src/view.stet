// Finds the items that a listing may show.

import ../folders { Item }

pub data View<T: Item> { items: [T], hides_deleted: Bool }

// Returns the position of the first visible item in start..end.
pub fn View.first_visible(self, start: Size, end: Size) -> Size? {
  require start <= end <= @items.size

  start + try @items[start..end].find_where(item => @shows(item))
}

// Returns the position of the last visible item in start..end.
pub fn View.last_visible(self, start: Size, end: Size) -> Size? {
  require start <= end <= @items.size

  start + try @items[start..end].find_last_where(item => @shows(item))
}

pub fn View.count_visible(self, start: Size, end: Size) -> Size {
  require start <= end <= @items.size

  if @hides_deleted { @items[start..end].count(item => not item.is_deleted()) } else { end - start }
}

fn View.shows(self, item: T) -> Bool { not (@hides_deleted and item.is_deleted()) }
