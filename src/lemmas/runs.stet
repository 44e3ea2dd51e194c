// What the order of the keys means for the runs of a sorted list.

import ../../folders { Item }
import ../rules { Listing, is_in_order, is_rolled_up }
import ./order

// The items in start..end are exactly those whose keys start with the prefix.
pub spec fn is_run_of<T: Item>(items: [T], prefix: [u8], start: Int, end: Int) -> Bool {
  every at in 0..items.size { items[at].key().starts_with(prefix) == (start <= at < end) }
}

// It's enough to look at the keys on each side of a run's two ends.
pub proof fn prefix_run<T: Item>(items: [T], prefix: [u8], start: Int, end: Int) {
  require is_in_order(items), 0 <= start <= end <= items.size
  require start == 0 or items[start - 1].key() < prefix
  require start == items.size or prefix <= items[start].key()
  require end == start or items[end - 1].key().starts_with(prefix)
  require end == items.size or not items[end].key().starts_with(prefix)
  claim is_run_of(items, prefix, start, end)

  prove every at in 0..items.size {
    items[at].key().starts_with(prefix) == (start <= at < end)
  } by {
    if items[at].key().starts_with(prefix) {
      order.prefix_sorts_first(items[at].key(), prefix)
      if end <= at {
        order.prefix_is_shared_between(prefix, items[end].key(), items[at].key())
      }
    }

    if start <= at < end {
      order.prefix_is_shared_between(prefix, items[at].key(), items[end - 1].key())
    }
  }
}

// The visible items in first..end are exactly those of one row, and all are under the prefix.
pub spec fn is_span_of_row<T: Item>(listing: Listing<T>, first: Int, end: Int) -> Bool {
  listing.shows(first)
    and first < end <= listing.items.size
    and (every at in first..end { listing.key_at(at).starts_with(listing.prefix) })
    and every at in 0..listing.items.size {
      if listing.shows(at) {
        (listing.name_at(at) == listing.name_at(first)) == (first <= at < end)
      }
    }
}

// A folder's visible items are those whose keys start with its name.
pub proof fn folder_span<T: Item>(listing: Listing<T>, first: Int, end: Int) {
  spec name = listing.name_at(first)

  require is_span_of_row(listing, first, end)
  require is_rolled_up(listing.key_at(first), listing.prefix, listing.separator)

  claim name.last() == listing.separator and name.starts_with(listing.prefix)
  claim every at in 0..listing.items.size {
    if listing.shows(at) { listing.key_at(at).starts_with(name) == (first <= at < end) }
  } by {
    order.same_row(listing.key_at(first), listing.key_at(at), listing.prefix, listing.separator)
  }

  order.name_starts_key(listing.key_at(first), listing.prefix, listing.separator)
}

pub proof fn folder_count<T: Item>(listing: Listing<T>, first: Int, end: Int) {
  require is_span_of_row(listing, first, end)
  require is_rolled_up(listing.key_at(first), listing.prefix, listing.separator)
  claim listing.count_under(listing.name_at(first))
    == listing.items[first..end].count(item => not (listing.hide_deleted and item.is_deleted()))

  name = listing.name_at(first)
  folder_span(listing, first, end)
  prove every at in 0..listing.items.size {
    if listing.key_at(at).starts_with(name) { listing.key_at(at).starts_with(listing.prefix) }
  }

  count_in_span(
    listing.items,
    first,
    end,
    item => item.key().starts_with(name) and not (listing.hide_deleted and item.is_deleted()),
    item => not (listing.hide_deleted and item.is_deleted()),
  )
}

proof fn count_in_span<T: Item>(
  items: [T],
  start: Int,
  end: Int,
  anywhere: fn(T) -> Bool,
  inside: fn(T) -> Bool,
) {
  require 0 <= start <= end <= items.size
  require every at in 0..items.size {
    anywhere(items[at]) == (start <= at < end and inside(items[at]))
  }

  claim items.count(anywhere) == items[start..end].count(inside)

  prove items[..start].count(anywhere) == 0
  prove items[end..].count(anywhere) == 0

  count_same(items[start..end], anywhere, inside)
}
