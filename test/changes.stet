// Changes stores of a million keys, checks the answers, and checks that the changes stay quick and
// that memory follows the items held.

import folders { Page, Query }
import random
import tasks
import ../store { Store }
import ../tests/samples { Object }

const store_size = 1_000_000

// The ticket's limit for each of the long jobs. Shifting a list for each change would take minutes.
const time_limit = 10s

// This is room for the 1,000 items that are held, and less than a byte for each change.
const queue_limits = tasks.Limits { memory: 512 << 10 }

const ten_folders = Query { page_size: 10, count_descendants: true }

data Wrong { what: Text }

Wrong is Shown {
  fn text(self) -> Text { "wrong: {@what}" }
}

fn confirm(holds: Bool, what: Str) {
  if not holds { fail Wrong { what } }
}

fn time(what: Str, work: fn() fails Wrong) {
  start = Clock.monotonic()
  work()
  elapsed = Clock.monotonic() - start
  Console.print("{what}: {elapsed}")
  confirm(elapsed < time_limit, "{what} was too slow")
}

// There are 100 folders of 10,000 keys, and the keys sort as their numbers do.
fn key_of(number: Int) -> List<u8> {
  "{(number / 10_000).zero_pad(3)}/{number.zero_pad(7)}.jpg".into_bytes()
}

// Its key is just the number, so it's in no folder.
fn flat_object(number: Int) -> Object { Object { key: number.zero_pad(7).into_bytes() } }

fn sample_objects() -> List<Object> {
  List.filled_by(store_size, number => Object { key: key_of(number), deleted: number % 10 < 3 })
}

fn is_plain_page(page: Page, store: Store<Object>, query: Query) -> Bool {
  items = store.items()
  items.is_sorted_by(object => object.key[..]) and page == folders.list(items, query)
}

fn change_at_random(edit store: Store<Object>, edit rng: random.Rng) {
  key = key_of(rng.below(store_size))
  match rng.below(3) {
    0 => store.put(Object { key: concat([key, ".new"]) })
    1 => store.put(Object { key, deleted: true })
    else => store.remove(key)
  }
}

fn try_scattered_changes() {
  var store = Store<Object>.empty(), rng = random.new(1), objects = sample_objects()
  time("building a store", () => {
    store = Store.new(objects.take()) catch _ { fail Wrong { what: "the order" } }
  })

  time("100,000 lookups", () => {
    for _ in 0..100_000 {
      confirm(store.get(key_of(rng.below(store_size))) is not none, "a lookup")
    }
  })

  time("100,000 reads by position", () => {
    for _ in 0..100_000 {
      confirm(store.item_at(rng.below(store_size)) is not none, "a read")
    }
  })

  time("100,000 changes", () => {
    for _ in 0..100_000 { change_at_random(edit store, edit rng) }
  })

  var query = ten_folders
  time("100,000 changes, each followed by a page of 10 folders", () => {
    for _ in 0..100_000 {
      change_at_random(edit store, edit rng)
      query.marker = :after(key_of(rng.below(store_size * 9 / 10)))
      confirm(store.list(query).rows.size == 10, "a page's size")
    }
  })

  confirm(is_plain_page(store.list(query), store, query), "the last page")

  size = store.size()
  var removed = 0
  time("removing every folder", () => {
    for folder in 0..100 {
      removed += store.remove_prefix("{(folder * 37 % 100).zero_pad(3)}/").size
    }
  })

  confirm(removed == size and store.size() == 0, "what the folders held")
}

fn try_puts(order: Str, number_at: fn(Int) -> Int) {
  var store = Store<Object>.empty()
  time("a million puts, {order}", () => {
    for step in 0..store_size { store.put(Object { key: key_of(number_at(step)) }) }
  })

  confirm(
    store.size() == store_size and is_plain_page(store.list(ten_folders), store, ten_folders),
    order,
  )
}

fn try_one_flat_folder() {
  store = Store.new(List.filled_by(store_size, flat_object))
  time("all entries, forward by 1,000", () => {
    var query = Query { page_size: 1000 }, seen = 0
    loop {
      page = store.list(query)
      seen += page.rows.size
      query.marker = page.next else break
    }

    confirm(seen == store_size, "the number of entries")
  })
}

// Returns the best of many runs, since a busy machine only ever adds time.
fn page_time(store: Store<Object>) -> Duration {
  var best = 1h
  for _ in 0..100 {
    start = Clock.monotonic()
    confirm(store.list(Query { page_size: 1000 }).rows.size == 1000, "the queue's page")
    best = min(best, Clock.monotonic() - start)
  }

  best
}

fn try_queue() {
  var store = Store.new(List.filled_by(1000, flat_object))
  at_first = page_time(store)
  for number in 0..2_000_000 {
    store.put(flat_object(number + 1000))
    store.remove(number.zero_pad(7))
  }

  confirm(page_time(store) < at_first * 5, "a page got slower")
  last_keys = List.filled_by(1000, number => flat_object(2_000_000 + number))
  confirm(store.into_items() == last_keys, "the queue's keys")
}

fn main() {
  try_scattered_changes()
  try_puts("ascending", step => step)
  try_puts("descending", step => store_size - 1 - step)
  try_puts("from both ends", step => if step % 2 == 0 {
    step / 2
  } else {
    store_size - 1 - step / 2
  })

  try_one_flat_folder()
  start = Clock.monotonic()
  tasks.isolated(limits: queue_limits, () => try_queue())
  Console.print("two million puts and removals, among 1,000 items: {Clock.monotonic() - start}")
}
