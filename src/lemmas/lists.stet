// Facts about ranges of any list.

// If a test is passed by exactly the items in one range, filtering by it gives that range.
pub proof fn filter_keeps_range<T: Exact>(items: [T], start: Int, end: Int, keeps: fn(T) -> Bool) {
  require 0 <= start <= end <= items.size
  require every at, item in items { keeps(item) == (start <= at < end) }
  claim identical(items.filter(keeps), items[start..end])

  filter_none(items[..start], keeps)
  filter_all(items[start..end], keeps)
}

pub proof fn filter_drops_range<T: Exact>(items: [T], start: Int, end: Int, keeps: fn(T) -> Bool) {
  require 0 <= start <= end <= items.size
  require every at, item in items { keeps(item) != (start <= at < end) }
  claim identical(items.filter(keeps), items[..start] + items[end..])
}

// A count over a range is made of its parts before, at and after an item.
pub proof fn count_around<T: Exact>(
  left: [T],
  item: T,
  right: [T],
  start: Int,
  end: Int,
  counts: fn(T) -> Bool,
) {
  require 0 <= start <= end <= left.size + 1 + right.size

  spec middle = left.size
  claim (left + [item] + right)[start..end].count(counts)
    == (if start < middle { left[start..min(end, middle)].count(counts) } else { 0 })
      + (if start <= middle < end and counts(item) { 1 } else { 0 })
      + (if middle + 1 < end {
        right[max(start - middle - 1, 0)..end - middle - 1].count(counts)
      } else {
        0
      })
}
