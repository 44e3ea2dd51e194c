#!/bin/sh
# Adds the package to a new project, as a user would, and releases and runs some programs there.
# The tests and the demo can't show that this works, since they're part of the package's project.
# An importer's release proves `must not panic` again, for its own items and with fewer claims.
. test/helpers/importer.sh

# Prints the example that README.md opens with "```stet example=NAME".
# Usage: example NAME
example() {
  awk -v opening='```stet example='"$1" '/^```/ { inside = $0 == opening; next } inside' \
    "$package/README.md"
}

example paging | program paging 'entry a' 'folder a/' 'folder b/' 'entry z'

# A program that has no Store, like that one, can ban opt-outs.
cat >> package.stet <<'END'

limits src/paging/main.stet
  nobody may use other opt-outs
END

# A field named `is_deleted` hides an item only if the function is there too.
example deleted | program deleted 'entry b'
example deleted | grep -v 'fn is_deleted' | program only_a_field 'entry a' 'entry b'

example store | program store 'a/ 2' 'b 1' 'removed a/1' 'removed a/2' 'd/ 2'
example server | program server '3 keys: a/ b'

# The same server starts with a million keys, and each put is a unit of work, as a request is.
{
  printf 'import cores\nimport tasks\n'
  example server | sed '/^fn main/,$d'
  cat <<'END'
fn main() {
  new_keys = List.filled_by(10_000, number => "{(number * 97).zero_pad(7)}.new")
  store = Store.new(List.filled_by(1_000_000, number => number.zero_pad(7)))
  with Files = FileStore { store } {
    start = Clock.monotonic()
    _ = cores.map(new_keys, key => tasks.isolated(() => Files.put(key)))
    elapsed = Clock.monotonic() - start
    Console.print("{Files.size()} {if elapsed < 1s { "in time" } else { "took {elapsed}" }}")
  }
}
END
} | program busy_server '1010000 in time'

# This one calls every public function, with a type of its own, and allows no panic anywhere.
program strict \
  'a/b/ 1' 'a/b/ 1' 'the key of item 1 sorts before the one that it follows' \
  'a/b/ 1' 'c/ 1' 'c/d c/d 1' 'true 0' <<'END'
must not panic

import local/folders { ByteLimit, Index, Item, Page, Query }
import local/folders/store { Store }

data File { path: Text, deleted: Bool = false }

File is Item {
  fn key(self) -> [u8] { @path.bytes }
  fn is_deleted(self) -> Bool { @deleted }
}

fn print(page: Page) {
  for row in page.rows { Console.print("{row.name.utf8_lossy()} {row.descendants else 0}") }
}

fn main() {
  files = [File { path: "a/a", deleted: true }, File { path: "a/b/c" }].list()
  query = Query { page_size: 3, count_descendants: true, join_chains: true }
  print(folders.list(files, query))

  index = Index.new(files)
  print(index.list(query))
  folders.check_order(index.into_items().reversed()) catch e { Console.print("{e}") }

  var store = Store.new(files)
  store.put(File { path: "c/d" })
  store.remove("a/a")
  print(store.list(Query { ..query, byte_limit: ByteLimit.of(5) else return }))
  name = copy (store.list(query).rows.first() else return).name
  store.remove_prefix(name)
  print(store.list(query))
  Console.print("{store.get("c/d")?.path else ""} {store.item_at(0)?.path else ""} {store.size()}")
  Console.print("{store.items() == store.into_items()} {Store<File>.empty().size()}")
}
END

release_and_run
