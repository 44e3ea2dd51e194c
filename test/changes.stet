// Changes Stores of a million keys, checks the answers, and checks that the changes stay quick and
// that memory follows the items held.

import folders { Page, Query }
import random
import tasks
import ../store { Store }
import ../tests/samples { Object }
import ./helpers/paging { confirm_paging, summary }
import ./helpers/timing { Wrong, best_time, confirm, confirm_in_time, long_job_limit }

const key_count = 1_000_000

// This is room for the 1,000 items that are held, and less than a byte for each change.
const queue_limits = tasks.Limits { memory: 512 << 10 }

const ten_folders = Query { page_size: 10, count_descendants: true }

// The job is run just once, since most change the Store.
fn confirm_long_job(what: Str, work: fn() fails Wrong) {
  confirm_in_time(what, long_job_limit, 1, work)
}

// There are 100 folders of 10,000 keys, and the keys sort as their numbers do.
fn nested_key(number: Int) -> List<u8> {
  "{(number / 10_000).zero_pad(3)}/{number.zero_pad(7)}.jpg".into_bytes()
}

// Its key is just the number, so it's in no folder.
fn flat_object(number: Int) -> Object { Object { key: number.zero_pad(7).into_bytes() } }

fn sample_objects() -> List<Object> {
  List.filled_by(key_count, number => Object { key: nested_key(number), deleted: number % 10 < 3 })
}

fn is_plain_page(page: Page, store: Store<Object>, query: Query) -> Bool {
  items = store.items()
  items.is_sorted_by(object => object.key[..]) and page == folders.list(items, query)
}

fn change_at_random(edit store: Store<Object>, edit rng: random.Rng) {
  key = nested_key(rng.below(key_count))
  match rng.below(3) {
    0 => store.put(Object { key: concat([key, ".new"]) })
    1 => store.put(Object { key, deleted: true })
    else => store.remove(key)
  }
}

fn try_scattered_changes() {
  var store = Store<Object>.empty(), rng = random.new(1), objects = sample_objects()
  confirm_long_job("building a Store", () => {
    store = Store.new(objects.take()) catch _ { fail Wrong { what: "the order" } }
  })

  confirm_long_job("100,000 lookups", () => {
    for _ in 0..100_000 {
      confirm(store.get(nested_key(rng.below(key_count))) is not none, "a lookup")
    }
  })

  confirm_long_job("100,000 reads by position", () => {
    for _ in 0..100_000 {
      confirm(store.item_at(rng.below(key_count)) is not none, "a read")
    }
  })

  confirm_long_job("100,000 changes", () => {
    for _ in 0..100_000 { change_at_random(edit store, edit rng) }
  })

  var query = ten_folders
  confirm_long_job("100,000 changes, each followed by a page of 10 folders", () => {
    for _ in 0..100_000 {
      change_at_random(edit store, edit rng)
      query.marker = :after(nested_key(rng.below(key_count * 9 / 10)))
      confirm(store.list(query).rows.size == 10, "a page's size")
    }
  })

  confirm(is_plain_page(store.list(query), store, query), "the last page")

  size = store.size()
  var removed = 0
  confirm_long_job("removing every folder", () => {
    for folder in 0..100 {
      removed += store.remove_prefix("{(folder * 37 % 100).zero_pad(3)}/").size
    }
  })

  confirm(removed == size and store.size() == 0, "what the folders held")
}

fn try_puts(order: Str, number_at: fn(Int) -> Int) {
  var store = Store<Object>.empty()
  confirm_long_job("a million puts, {order}", () => {
    for step in 0..key_count { store.put(Object { key: nested_key(number_at(step)) }) }
  })

  confirm(
    store.size() == key_count and is_plain_page(store.list(ten_folders), store, ten_folders),
    order,
  )
}

fn try_one_flat_folder() {
  store = Store.new(List.filled_by(key_count, flat_object))
  confirm_long_job("all entries, forward by 1,000", () => {
    confirm_paging(Query { page_size: 1000 }, key_count, 1000, query => summary(store.list(query)))
  })
}

fn page_time(what: Str, store: Store<Object>) -> Duration {
  best_time(what, 100, () => confirm(store.list(Query { page_size: 1000 }).rows.size == 1000, what))
}

fn try_queue() {
  var store = Store.new(List.filled_by(1000, flat_object))
  at_first = page_time("the queue's first page", store)
  for number in 0..2_000_000 {
    store.put(flat_object(number + 1000))
    store.remove(number.zero_pad(7))
  }

  confirm(page_time("the queue's last page", store) < at_first * 5, "a page got slower")
  last_keys = List.filled_by(1000, number => flat_object(2_000_000 + number))
  confirm(store.into_items() == last_keys, "the queue's keys")
}

fn main() {
  try_scattered_changes()
  try_puts("ascending", step => step)
  try_puts("descending", step => key_count - 1 - step)
  try_puts("from both ends", step => if step % 2 == 0 {
    step / 2
  } else {
    key_count - 1 - step / 2
  })

  try_one_flat_folder()
  start = Clock.monotonic()
  tasks.isolated(limits: queue_limits, () => try_queue())
  Console.print("two million puts and removals, among 1,000 items: {Clock.monotonic() - start}")
}
