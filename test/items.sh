#!/bin/sh
# Releases and runs programs that have their own types of item, and no claims. Each is a program by
# itself, since what a release has to prove depends on all that the program calls.
. test/helpers/snippets.sh
. test/helpers/importer.sh

# Like `program`, for one that prints pages by `describe(store.list(top_level))`.
browser() {
  {
    echo 'import local/folders { Index, Item, Page, Query }'
    echo 'import local/folders/store { Store }'
    cat - "$project/describe"
  } | program "$@"
}

cat > describe <<'END'

const top_level = Query { page_size: 10, count_descendants: true }

fn describe(page: Page) -> Text {
  page.rows.map(row => match row.descendants {
    some(count) => "{row.kind} {row.name.utf8_lossy()} {count}"
    none => "{row.kind} {row.name.utf8_lossy()}"
  }).join(", ")
}
END

browser first_bytes 'docs/report-0001:old' 'entry a, folder docs/ 1' <<END
$sliced_item

fn main() {
  var store = Store<File>.empty()
  for text in ["docs/report-0001:old", "docs/report-0001:new", "a"] {
    for replaced in store.put(file(text)) {
      Console.print(replaced.record.utf8_lossy())
    }
  }

  Console.print(describe(store.list(top_level)))
}
END

# An item that has some bytes and the length of its key.
# Usage: measured NAME FIELDS KEY VALUE
measured() {
  browser "$1" 'folder a/ 2, entry b' <<END
import arrays

data File $2

File is Item {
  fn key(self) -> [u8] { $3 }
}

fn main() {
  var store = Store<File>.empty()
  for (text, size) in [("a/1xyz", 3), ("a/2xyz", 3), ("bxyz", 1)] {
    store.put(File { $4 })
  }

  Console.print(describe(store.list(top_level)))
}
END
}

measured promised '{ record: List<u8>, size: Size } where size <= record.size' \
  '@record[..@size]' 'record: text.bytes, size'
measured unpromised '{ record: List<u8>, size: Size }' \
  '@record[..@size]' 'record: text.bytes, size'
measured padded '{ name: [u8; 32], size: Int } where 0 <= size <= 32' \
  '@name[..@size]' 'name: arrays.filled_by(at => text.get(at) else 0), size'
measured line '{ line: Text, start: Size, end: Size } where start <= end <= line.size' \
  '@line.bytes[@start..@end]' 'line: text, start: 0, end: size'

for field in key record; do
  browser "suffixed_$field" 'folder a/ 1' 'a/b00000002' <<END
data File { $field: List<u8> } where $field.size >= 8

File is Item {
  fn key(self) -> [u8] { @$field[..@$field.size - 8] }
}

fn main() {
  var store = Store<File>.empty()
  for text in ["a/b00000001", "a/b00000002"] { store.put(File { $field: text.bytes }) }
  Console.print(describe(store.list(top_level)))
  Console.print((store.get("a/b") else return).$field.utf8_lossy())
}
END
done

browser path 'folder a/ 1, entry c' <<'END'
data File { path: Text }

File is Item {
  fn key(self) -> [u8] { @path.bytes[1..] }
}

fn main() {
  var store = Store<File>.empty()
  for path in ["/c", "/a/b"] { store.put(File { path }) }
  Console.print(describe(store.list(top_level)))
}
END

browser versions 'entry a' 'entry a, entry b' <<'END'
// A version is true if it's deleted.
data File { key: Text, versions: List<Bool> }

File is Item {
  fn key(self) -> [u8] { @key.bytes }
  fn is_deleted(self) -> Bool { @versions.last() else panic("no version") }
}

fn main() {
  var store = Store<File>.empty()
  store.put(File { key: "a", versions: [true, false] })
  store.put(File { key: "b", versions: [false, true] })
  Console.print(describe(store.list(top_level)))
  Console.print(describe(store.list(Query { ..top_level, hide_deleted: false })))
}
END

bucket='type Bucket { name: Text, files: Store<Text> }

Bucket is Item {
  fn key(self) -> [u8] { @name.bytes }
}

fn buckets() -> List<Bucket> {
  [Bucket { name: "a", files: Store.empty() }, Bucket { name: "b/c", files: Store.empty() }]
}'

browser copied_bucket 'entry a, folder b/ 1' 'entry x' '' <<END
$bucket

fn main() {
  index = Index.new(buckets())
  var bucket = copy index.items[0]
  bucket.files.put("x")
  Console.print(describe(index.list(top_level)))
  Console.print(describe(bucket.files.list(top_level)))
  Console.print(describe(index.items[0].files.list(top_level)))
}
END

browser buckets_twice 'entry a, folder b/ 1' 'entry a, folder b/ 1' <<END
$bucket

fn main() {
  Console.print(describe(Index.new(buckets()).list(top_level)))
  Console.print(describe(Store.new(buckets()).list(top_level)))
}
END

# This one stands for every other type of item. The package's claims can't be proved for an item
# whose `is_deleted` reads a Store of its own type, since they lead back to themselves. So it's
# released only while no public function makes a release prove any of them for the importer's item.
page='entry a, folder b/ 1'
browser any_item "$page" "$page" "$page" '1 1 1' '/c /c' '1 1 0' <<'END'
type Folder { path: Text, inside: Store<Folder> = Store.empty(), notes: Index<Text>? = none }

Folder is Item {
  fn key(self) -> [u8] { @path.bytes[1..] }
  fn is_deleted(self) -> Bool { @inside.size() > 0 and @inside.get("keep") is none }
}

fn main() {
  items = [Folder { path: "/a", notes: Index.new(["note"]) }, Folder { path: "/b/c" }].list()
  folders.check_order(items)
  Console.print(describe(folders.list(items, top_level)))

  index = Index.new(items)
  Console.print(describe(index.list(top_level)))

  var store = Store.new(index.into_items())
  Console.print(describe(store.list(top_level)))
  store.put(Folder { path: "/c" })
  Console.print("{store.remove("a").size} {store.remove_prefix("b/").size} {store.size()}")
  Console.print("{store.get("c")?.path else ""} {store.item_at(0)?.path else ""}")
  Console.print("{store.items().size} {store.into_items().size} {items[0].inside.size()}")
}
END

release_and_run
