// Finds where a run of neighboring items ends, without reading all of it.
//
// Each search doubles its step until it has left the run, and then bisects the last step. So a run
// of n items takes about 2 log n reads, however long the list is. A plain binary search would take
// 20 reads of a million items to get past a single entry.

// Returns the position just after the run that begins at `start`. In start..end, the items that
// belong to the run have to come before those that don't.
pub fn run_end<T: Any>(items: [T], start: Size, end: Size, belongs: fn(T) -> Bool) -> Size {
  require start <= end <= items.size
  claim start <= result <= end
  claim result == start or belongs(items[result - 1])
  claim result == end or not belongs(items[result])

  var low = start, step = 1
  while step <= end - low and belongs(items[low + step - 1]) {
    invariant start <= low <= end and step == low - start + 1

    low += step
    step *= 2
  }

  if low == start { return start }  // This is the usual case after an entry.
  high = min(low + step - 1, end)
  low + items[low..high].partition_point(item => belongs(item))
}

// Returns the first position of the run that stops just before `end`. In start..end, the items that
// belong to the run have to come after those that don't.
pub fn run_start<T: Any>(items: [T], start: Size, end: Size, belongs: fn(T) -> Bool) -> Size {
  require start <= end <= items.size
  claim start <= result <= end
  claim result == end or belongs(items[result])
  claim result == start or not belongs(items[result - 1])

  var high = end, step = 1
  while step <= high - start and belongs(items[high - step]) {
    invariant start <= high <= end and step == end - high + 1
    invariant high == end or belongs(items[high])

    high -= step
    step *= 2
  }

  if high == end { return end }
  low = max(high - step + 1, start)
  low + items[low..high].partition_point(item => not belongs(item))
}
