// What the order of the keys means for the runs of a sorted list.

import ../../folders { Item, Kind }
import ../names
import ../opaque_item { is_deleted, key_of }
import ../rules { Listing, is_rolled_up }

// The items in start..end are exactly those whose keys start with the prefix.
pub spec fn is_run_of<T: Item>(items: [T], prefix: [u8], start: Int, end: Int) -> Bool {
  every at in 0..items.size { key_of(items[at]).starts_with(prefix) == (start <= at < end) }
}

// The visible items in first..end are exactly those of one row, and all are under the prefix.
pub spec fn is_span_of_row<T: Item>(listing: Listing<T>, first: Int, end: Int) -> Bool {
  listing.shows(first)
    and first < end <= listing.items.size
    and (every at in first..end { listing.key_at(at).starts_with(listing.prefix) })
    and every at in 0..listing.items.size {
      if listing.shows(at) {
        (listing.name_at(at) == listing.name_at(first)) == (first <= at < end)
      }
    }
}

// A folder's visible items are those whose keys start with its name.
pub proof fn folder_span<T: Item>(listing: Listing<T>, first: Int, end: Int) {
  spec name = listing.name_at(first)

  require is_span_of_row(listing, first, end)
  require is_rolled_up(listing.key_at(first), listing.prefix, listing.separator)

  claim name.last() == listing.separator and name.starts_with(listing.prefix)
  claim every at in 0..listing.items.size {
    if listing.shows(at) { listing.key_at(at).starts_with(name) == (first <= at < end) }
  }
}

pub proof fn folder_count<T: Item>(listing: Listing<T>, first: Int, end: Int) {
  require is_span_of_row(listing, first, end)
  require is_rolled_up(listing.key_at(first), listing.prefix, listing.separator)
  claim listing.count_under(listing.name_at(first))
    == listing.items[first..end].count(item => not (listing.hide_deleted and is_deleted(item)))

  name = listing.name_at(first)

  count_in_span(
    listing.items,
    first,
    end,
    item => key_of(item).starts_with(name) and not (listing.hide_deleted and is_deleted(item)),
    item => not (listing.hide_deleted and is_deleted(item)),
  )
}

proof fn count_in_span<T: Item>(
  items: [T],
  start: Int,
  end: Int,
  anywhere: fn(T) -> Bool,
  inside: fn(T) -> Bool,
) {
  require 0 <= start <= end <= items.size
  require every at in 0..items.size {
    anywhere(items[at]) == (start <= at < end and inside(items[at]))
  }

  claim items.count(anywhere) == items[start..end].count(inside)
}

// In a sorted list, the keys on each side of a run's two edges show where all the others are.
pub proof fn edges_show_run<T: Item>(items: [T], kind: Kind, name: [u8], start: Int, end: Int) {
  require rules.is_in_order(items), 0 <= start <= end <= items.size
  require start == 0 or key_of(items[start - 1]) < name
  require start == items.size or name <= key_of(items[start])
  require end == start or names.is_in_row(key_of(items[end - 1]), kind, name)
  require end == items.size or not names.is_in_row(key_of(items[end]), kind, name)
  claim every at, item in items {
    (key_of(item) < name) == (at < start)
      and names.is_in_row(key_of(item), kind, name) == (start <= at < end)
  }
}
