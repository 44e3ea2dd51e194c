test "a run's ends are found, wherever they are" {
  items = List.filled_by(40, i => i)
  for end in 0..=items.size {
    for start in 0..=end {
      for boundary in start..=end {
        expect run_end(items, start, end, item => item < boundary) == boundary
        expect run_start(items, start, end, item => item >= boundary) == boundary
      }
    }
  }
}

test "the reads depend on the run's length, and not on the list's" {
  items = List.filled_by(100_000, i => i)
  (length, most_reads) = each((0, 1), (1, 3), (1000, 20), (99_999, 34))
  var reads = 0
  end = run_end(items, 0, items.size, item => {
    reads += 1
    item < length
  })

  expect end == length and reads <= most_reads

  reads = 0
  start = run_start(items, 0, items.size, item => {
    reads += 1
    item >= items.size - length
  })

  expect start == items.size - length and reads <= most_reads
}
