#!/bin/sh
# Releases and runs programs that have claims of their own. For the importer's item, such a release
# proves the claims of the package's types again, and any others that it relies on. So those proofs
# mustn't turn on how the item is written.
. test/helpers/snippets.sh
. test/helpers/importer.sh

# Like $sliced_item, but both of its functions can panic.
panicking_item='data File { record: List<u8>, size: Size, versions: List<Bool> }

File is Item {
  fn key(self) -> [u8] { @record[..@size] }
  fn is_deleted(self) -> Bool { @versions.last() else panic("no version") }
}

fn file(key: Str) -> File {
  File { record: concat([key, "xyz"]), size: key.size, versions: [false] }
}'

# Its claim has nothing to do with the package, and it makes every kind of change.
# Usage: unrelated NAME ITEM
unrelated() {
  program "$1" '4 2' <<END
import local/folders { Index, Item, Query }
import local/folders/store { Store }

$2

$unrelated_claim

fn main() {
  index = Index.new([file("a"), file("b/c"), file("c")].list())
  var store = Store.new(index.into_items())
  store.put(file("d"))
  store.remove("a")
  store.remove_prefix("b/")
  Console.print("{double(2)} {store.list(Query { page_size: 10 }).rows.size}")
}
END
}

# Its claims rely on what's claimed of a page, so the whole listing is proved again.
# Usage: reliant NAME ITEM
reliant() {
  program "$1" 'true true' <<END
import local/folders { Index, Item, Query }
import local/folders/store { Store }

$2

fn starts_with_a_match(index: Index<File>, query: Query) -> Bool {
  claim result

  row = index.list(query).rows.first() else return true
  index.items[row.position].key().starts_with(query.prefix)
}

fn starts_with_an_item(store: Store<File>, query: Query) -> Bool {
  claim result

  row = store.list(query).rows.first() else return true
  store.item_at(row.position) is not none
}

fn main() {
  files = [file("a"), file("b/c")].list()
  query = Query { prefix: "b/", page_size: 10 }
  is_match = starts_with_a_match(Index.new(files), query)
  Console.print("{is_match} {starts_with_an_item(Store.new(files), query)}")
}
END
}

unrelated unrelated_sliced "$sliced_item"
unrelated unrelated_panicking "$panicking_item"
reliant reliant_sliced "$sliced_item"
reliant reliant_panicking "$panicking_item"

# Its item is a variant, and its claim relies on a page of a plain list.
program reliant_variant 'true' <<'END'
import local/folders { Item, Query }

type File = live(Text) | gone(Text)

File is Item {
  fn key(self) -> [u8] {
    match self {
      :live(path) | :gone(path) => path.bytes
    }
  }

  fn is_deleted(self) -> Bool { self is :gone(_) }
}

fn ends_with_a_match(files: [File], query: Query) -> Bool {
  claim result

  folders.check_order(files) catch _ { return true }
  row = folders.list(files, query).rows.last() else return true
  files[row.position].key().starts_with(query.prefix)
}

fn main() {
  files = [File.live("a"), :live("b/c")].list()
  Console.print("{ends_with_a_match(files, Query { page_size: 10 })}")
}
END

# README.md's ways round its limits: a Store's position, a kept answer, and a key that can't panic.
program ways_round 'false true' <<'END'
import local/folders { Item, Query }
import local/folders/store { Store }

data Folder { record: List<u8>, size: Size, inside: Size, is_empty: Bool }

Folder is Item {
  fn key(self) -> [u8] { @record.first_items(@size) }
  fn is_deleted(self) -> Bool { @is_empty }
}

fn add(edit store: Store<Folder>, take folder: Folder) {
  claim identical(store.get((old folder).key()), old folder)

  store.put(folder)
}

fn shows_nothing(store: Store<Folder>) -> Bool {
  store.list(Query { page_size: 1 }).rows.is_empty()
}

fn main() {
  var stores = List.filled_by(2, _ => Store<Folder>.empty())
  folder = Folder { record: "axyz".bytes, size: 1, inside: 1, is_empty: shows_nothing(stores[1]) }
  add(edit stores[0], folder)
  Console.print("{stores[0].get("a") is none} {shows_nothing(stores[0])}")
}
END

release_and_run
