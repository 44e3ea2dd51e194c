// What the order of the keys means for the runs of a sorted list.

import ../../folders { Item }
import ../rules { Listing, is_rolled_up }

// The items in start..end are exactly those whose keys start with the prefix.
pub spec fn is_run_of<T: Item>(items: [T], prefix: [u8], start: Int, end: Int) -> Bool {
  every at in 0..items.size { items[at].key().starts_with(prefix) == (start <= at < end) }
}

// The visible items in first..end are exactly those of one row, and all are under the prefix.
pub spec fn is_span_of_row<T: Item>(listing: Listing<T>, first: Int, end: Int) -> Bool {
  listing.shows(first)
    and first < end <= listing.items.size
    and (every at in first..end { listing.key_at(at).starts_with(listing.prefix) })
    and every at in 0..listing.items.size {
      if listing.shows(at) {
        (listing.name_at(at) == listing.name_at(first)) == (first <= at < end)
      }
    }
}

// A folder's visible items are those whose keys start with its name.
pub proof fn folder_span<T: Item>(listing: Listing<T>, first: Int, end: Int) {
  spec name = listing.name_at(first)

  require is_span_of_row(listing, first, end)
  require is_rolled_up(listing.key_at(first), listing.prefix, listing.separator)

  claim name.last() == listing.separator and name.starts_with(listing.prefix)
  claim every at in 0..listing.items.size {
    if listing.shows(at) { listing.key_at(at).starts_with(name) == (first <= at < end) }
  }
}

pub proof fn folder_count<T: Item>(listing: Listing<T>, first: Int, end: Int) {
  require is_span_of_row(listing, first, end)
  require is_rolled_up(listing.key_at(first), listing.prefix, listing.separator)
  claim listing.count_under(listing.name_at(first))
    == listing.items[first..end].count(item => not (listing.hide_deleted and item.is_deleted()))

  name = listing.name_at(first)

  count_in_span(
    listing.items,
    first,
    end,
    item => item.key().starts_with(name) and not (listing.hide_deleted and item.is_deleted()),
    item => not (listing.hide_deleted and item.is_deleted()),
  )
}

proof fn count_in_span<T: Item>(
  items: [T],
  start: Int,
  end: Int,
  anywhere: fn(T) -> Bool,
  inside: fn(T) -> Bool,
) {
  require 0 <= start <= end <= items.size
  require every at in 0..items.size {
    anywhere(items[at]) == (start <= at < end and inside(items[at]))
  }

  claim items.count(anywhere) == items[start..end].count(inside)
}
