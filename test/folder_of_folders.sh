#!/bin/sh
# Releases a program with a claim, whose item's `is_deleted` calls the package again. It's apart
# from test/claims.sh so that each takes well under a minute.
. test/helpers/snippets.sh
. test/helpers/importer.sh

program folder_of_folders '4 1' <<END
import local/folders { Item, Query }
import local/folders/store { Store }

type Folder { name: Text, children: List<Folder> = [], deleted: Bool = false }

const one_row = Query { page_size: 1 }

// A folder is deleted once all of its children are.
Folder is Item {
  fn key(self) -> [u8] { @name.bytes }
  fn is_deleted(self) -> Bool {
    if @children.is_empty() { @deleted } else { folders.list(@children, one_row).rows.is_empty() }
  }
}

$unrelated_claim

fn main() {
  var store = Store<Folder>.empty()
  store.put(Folder { name: "a", children: [Folder { name: "x", deleted: true }] })
  store.put(Folder { name: "b", children: [Folder { name: "y" }] })
  Console.print("{double(2)} {store.list(Query { page_size: 10 }).rows.size}")
}
END

release_and_run
