# folders
This is a Stet package for programs that keep many flat keys, such as "photos/2026/heron.jpg", and want to let their users browse them as folders. You give it your items, which are keys or records that have one, in sorted order, and it lists one level of them, a page at a time. It leaps over everything inside a folder by searching for its end, so a page takes about as long for a million keys as for a thousand.

A page is made of *rows*, and each row is an entry or a folder. An *entry* is a key that's directly at the level being listed, as a file is in a directory. A *folder* stands for all the deeper keys that share their next part. So at the top level, the key "a" is an entry, and "a/b" and "a/c/d" together make the folder "a/".

## Listing your first keys
Add the package to your program with `stet add DIR local/folders`, where DIR is this folder. Then save this as your src/main.stet, and run it with `stet run`. It lists the top level of five keys, three rows to a page.

```stet example=paging
import local/folders { Query }

fn main() {
  keys = ["a", "a/b", "a/c/d", "b/c", "z"]
  folders.check_order(keys)

  var query = Query { prefix: "", separator: '/', page_size: 3 }
  loop {
    page = folders.list(keys, query)
    for row in page.rows { Console.print("{row.kind} {row.name.utf8_lossy()}") }
    query.marker = page.next else break
  }
}
```
That prints `entry a`, `folder a/`, `folder b/` and `entry z`. To open the folder "a/", list again with that as the prefix. demo/main.stet is a longer example.

**The keys have to be sorted by their bytes,** as `sort` sorts a list of Texts. That puts "a.txt" before "a/b", which sorting part by part doesn't. `list` can't test this without reading every key. If it's not so, rows may be missed or repeated, and a loop like the one above may never end. Call `check_order` once if you aren't sure.

## Choosing between `list`, an Index and a Store
There are three ways to list your items. They take the same queries and give the same pages, so it's easy to switch.

| Use | When | What it costs |
|-|-|-|
| `folders.list` | You have a sorted list, and either hide nothing, or have few deleted items and need no counts. | It needs no setup. But while it hides deleted items, it reads past each one, and a count reads the whole folder. |
| An `Index` | The items seldom change, and you want counts or have many deleted items. | It reads every item once, and takes 8 bytes more for each. To change an item, you build it again. |
| A `Store` | You put and remove items while users browse them. | It takes about 60 bytes more for each item, and its pages are slower than an Index's. |

## Your own items, and deleted ones
Items can be Texts, Strs, or your own type with a line for the trait `Item`, which gives its key as bytes. Binary keys need such a type, since a bare `List<u8>` isn't an Item. An item counts as live unless that line also defines `is_deleted`:

```stet example=deleted
import local/folders { Item, Query }

data File { path: Text, is_deleted: Bool }

File is Item {
  fn key(self) -> [u8] { @path.bytes }
  fn is_deleted(self) -> Bool { @is_deleted }
}

fn main() {
  files = [File { path: "a", is_deleted: true }, File { path: "b", is_deleted: false }]
  page = folders.list(files, Query { page_size: 10 })
  for row in page.rows { Console.print("{row.kind} {row.name.utf8_lossy()}") }
}
```
That prints just `entry b`.

**A field named `is_deleted` isn't enough.** The package only calls the function. If you leave that out, your deleted items are listed and counted, and nothing warns you.

## Queries and pages
A `Query` says what to list, and which page of it you want.

| A `Query` has | Default | Meaning |
|-|-|-|
| `prefix` | empty | Only keys that start with it are listed. To open a folder, pass its name, separator included. |
| `separator` | `'/'` | The byte that ends each part of a key. It can be any single byte, which rules out "::" and "§". |
| `page_size` | required | The most rows on a page, from 1 up. `PageSize.of(n)` checks a number from outside. |
| `marker` | `:first` | Which page: `:first`, `:last`, `:after(name)` or `:before(name)`. |
| `hide_deleted` | true | Lists as if the deleted items weren't there. |
| `count_descendants` | false | Gives each folder the number of visible items beneath it, at any depth. |
| `join_chains` | false | Lists a folder that holds only one folder as that one, so "a/" may become "a/b/c/". |
| `byte_limit` | `no_byte_limit` | The most bytes that a page's names may add up to, from 1 up. `ByteLimit.of(n)` checks a number from outside. |

A `Page` has its `rows` in order of name, and the markers `previous` and `next`, each of which is none if there's nothing more that way. A marker holds a name and not a position, so it still works after the list has changed. A `Row` has a `kind` (`:entry` or `:folder`), a full `name`, the `position` of its first visible item in your list, and its `descendants`.

With a `byte_limit`, a row takes up the bytes of its whole `name`, with the prefix, a folder's separator and any joined chain. A page takes rows from its marker on, and stops before the one that would take it over the limit, or at the page size if that comes first.

**A name that's longer than the limit gets a page to itself, which is over the limit.** Otherwise paging could never get past it. If a reply must never be too long, keep the limit at least as large as your longest key, or test the name on a page of one row.

## Counting and hiding quickly, with an Index
`list` needs no setup. But while `hide_deleted` is true, as it is by default, it reads past each deleted item that it meets, and a count reads the whole folder, even if nothing in it is deleted. If you never delete items, set `hide_deleted: false`, and counts leap too. A folder that doesn't fit the byte limit isn't counted, though joining its chain to measure its name may read the deleted items at its ends.

To avoid those reads, use an Index. `index = folders.Index.new(items)` checks the order and tallies the deleted items once, at 8 bytes an item. It keeps the items, so they can be Texts but not Strs. `index.list(query)` then gives the same pages, and always leaps. `index.items` reads the items, and `index.into_items()` gives them back. If they change often, use a Store.

| On a million keys, on one core | Time |
|-|-:|
| A page of 10 folders, each of 100,000 items | 2 µs |
| The same with counts, where nearly all items are deleted and hidden | 4 ms, or 2 µs by an Index |
| Building an Index | 15 ms |
| Paging through a million entries, 1,000 at a time | 19 ms forward, 27 ms backward |
| The same, 10 at a time by a byte limit, with a page size of a million | 40 ms |

## Changing items, with a Store
A `Store` keeps its items in order while you put and remove them. Its pages always leap, as an Index's do, even straight after a change.

```stet example=store
import local/folders { Query }
import local/folders/store { Store }

fn main() {
  var store = Store<Text>.empty()
  for key in ["c", "a/2", "d/1", "a/1", "b"] { store.put(key) }

  var query = Query { page_size: 2, count_descendants: true }
  loop {
    page = store.list(query)
    for row in page.rows { Console.print("{row.name.utf8_lossy()} {row.descendants else 1}") }
    query.marker = page.next else break

    // The marker still works after these.
    store.put("d/2")
    store.remove("c")
    for key in store.remove_prefix("a/") { Console.print("removed {key}") }
  }
}
```
That prints `a/ 2`, `b 1`, `removed a/1`, `removed a/2` and `d/ 2`.

| Call | What it does |
|-|-|
| `Store<T>.empty()`, `Store.new(items)` | Starts empty, or from a sorted list. An unsorted one fails with `OutOfOrder`. |
| `put(item)` | Puts the item in its place, and returns the items with exactly that key, which it replaces. A deleted item is kept too, and hides its key. |
| `remove(key)` | Takes out the items with exactly that key, and returns them. |
| `remove_prefix(prefix)` | Takes out the items whose keys start with it, and returns them. The empty prefix empties the Store. |
| `get(key)` | Returns the first live item with that key, or else the first deleted one, or else none. |
| `list(query)` | Returns a page. A row's `position` is among all the items held now, deleted ones included, so use it before the next change. |
| `size()`, `item_at(position)` | Return the number of items, and the one at a position or none. |
| `items()`, `into_items()` | Return all the items as a sorted list, by copying them or by giving up the Store. |

Only `list` hides deleted items, and every list that's returned is in order. A page borrows its rows' names from the Store, so to delete a folder that you've listed, first make `name = copy row.name`. Like an Index, a Store can hold Texts but not Strs. It stops as a full List would, at 2^48 items, so a program that uses one and bans opt-outs has to allow `prelude.out_of_memory`.

If the Store changes between your pages, you see no row twice, and miss none that was visible throughout. A row that comes or goes meanwhile may be seen or not. A joined folder is the same row even if its chain has grown or shrunk.

A Store is a balanced tree, at about 60 bytes an item more than a list, and frees an item's memory as it's taken out. Each row of a page takes a few searches, so an Index is faster for items that don't change.

| A Store of a million keys, on one core | Time |
|-|-:|
| A put or a removal, at a random place | 3 to 4 µs |
| A lookup, or reading a position, at random | 3 µs, or 1 µs |
| A change, and then a page of 10 counted folders | 13 µs |
| Building it from a sorted list | 40 ms |
| Building it by puts, in ascending or descending order | 0.6 s, or 0.7 s |
| Removing all of its 100 folders, each by its prefix | 80 ms |
| Paging through a million entries, 1,000 at a time | 0.4 s |

## A Store in a server
Keep it in a type of your own, and share that through a port. Each method then works on the one Store, in place, while it holds the port's lock.

```stet example=server
import local/folders { Query }
import local/folders/store { Store }

locked port Files = FileStore { put, size, names }

type FileStore { store: Store<Text> = Store.empty() }

fn FileStore.put(edit self, key: Str) { @store.put(key) }
fn FileStore.size(self) -> Size { @store.size() }

// A page borrows from the Store, so this returns copies of its names.
fn FileStore.names(self, prefix: Str) -> List<Text> {
  @store.list(Query { prefix, page_size: 100 }).rows.map(row => row.name.utf8_lossy())
}

fn main() {
  // A server starts its cores and answers its requests inside this block.
  with Files = FileStore {} {
    for key in ["b", "a/1", "a/2"] { Files.put(key) }
    Console.print("{Files.size()} keys: {Files.names("").join(" ")}")
  }
}
```
That prints `3 keys: a/ b`. On a million keys, 10,000 such puts take about 15 ms in all. A panic in a method that edits ends the whole server, so if your item's `key` or `is_deleted` can panic, call them on a new item before you pass it in.

**Don't keep a large Store in `shared_state`,** though it's the standard holder for a server's state. So that a panic can't leave the state half changed, it copies the whole Store for every change, even a change to another field. On a million keys, a put then takes 30 to 50 ms, and not a few µs.

## Releasing your program
If your program has no claims and no `must` line, its release proves nothing about your item. So the key may be any part of a field, `key` and `is_deleted` may panic, and an item may hold Stores and Indexes.

If it has any claim, or a `must` line that needs one, its release proves some of the package's claims again for your item. That works for such items too, but can take half a minute. These are the limits that we know of:

| If your program has | It may be refused for | So instead |
|-|-|-|
| Any claim, or a `must` line that needs one | An item that holds a Store of its own type, such as a Folder with a `Store<Folder>` | Keep those Stores in a List beside the items, and give the item its Store's position. |
| The same | An item whose `key` or `is_deleted` calls this package on items of its own type | Work the answer out before you put or index the item, and keep it in a field. |
| A claim that relies on what a Store's changes or lookups do | A `key` or `is_deleted` that could panic, such as `@record[..@size]` | Write one that can't, such as `@record.first_items(@size)`. |
| `must not panic` | A Store of items with more than about 8 KB of arrays, which may not fit the stack | Use Lists for those, or release with the `--stack` that the message gives. |

## What's proved
Each line below ends with the names of its claims. A plain name is in proved.stet, whose sections are in the same order as these. A name with `rules.` is the part of src/rules.stet's definition of a right page that says so, and `list` is proved to return such a page. A claim on one of the package's calls is in folders.stet or store.stet.

Here an item is *visible* if its key starts with the prefix, and it isn't hidden as deleted. Unless a line says otherwise, it holds for any type of item, any query and any list that's sorted by its keys' bytes. `list` doesn't check that order, so keeping it is up to you. The proofs take an item's `key` and `is_deleted` as given, and suppose that they return.

**Paging through a list**
- Paging through an unchanged list, forward or backward, comes to an end and yields each entry and each folder exactly once, in order (`page_forward`, `page_backward`, `names_ascend`).
- A page has the rows just after its marker, or just before it when paging backward (`rules.Listing.are_nearest`).
- A page has a `previous` or a `next` exactly when there are more rows that way (`rules.Listing.has_right_links`).
- A page never has more rows than the page size. It has fewer only if the rows run out, or if the next one would take it over the byte limit (`rules.Listing.has_right_size`).
- Even on a list that isn't sorted, each call of `list` ends and doesn't panic, though paging through it may never end (`folders.list`, and `must not panic` in folders.stet).

**Rows**
- An entry appears only if it's visible, and a folder only if it holds a visible item (`no_row_is_a_dead_end`).
- Each visible item belongs to exactly one row, which is its own entry or a folder that holds it (`one_row_leads_to_each_item`).
- Opening a listed folder never gives an empty page (`open_folder`).
- A visible key such as "a" is an entry, and if "a/b" is visible too, there's also a folder for it (`key_is_entry_and_folder`).
- A folder's count is the number of visible items beneath it, even if it was joined (`count_is_of_what_it_leads_to`).
- Joining goes as deep as it can without passing a visible item. So "a/" becomes "a/b/" only if all its visible items are in "a/b/" (`rules.Listing.is_end_of_chain`).

**The byte limit**
- A page's names add up to no more than its byte limit, unless it's a single row that's too long by itself (`page_fits_its_reply`).
- A byte limit only shortens a page, at the end away from its marker, and never empties it. The rows that are left are exactly as they are without it (`limit_only_shortens`).

**A list, an Index and a Store agree**
- An Index gives exactly the page that `list` does, and gives the same items back (`index_gives_the_same_page`, `Index.new`, `Index.into_items`).
- After any changes, a Store gives exactly the page that `list` does for the items that it holds (`store_gives_the_same_page`).
- `check_order`, `Index.new` and `Store.new` succeed exactly when the keys are sorted, and otherwise report the first one that's out of order (the claims on those three).

**A Store that changes**
- Its items are always in order, and its tree is balanced (the type `Store`).
- `put`, `remove` and `remove_prefix` hand back exactly the items that they name, in order, and leave every other item as it was (the claims on those three).
- An item that's put is in its place, and is what a lookup of its key gives (`Store.put`, `put_harms_nothing_else`).
- `get`, `size`, `item_at`, `items` and `into_items` give what the table of a Store's calls says (the claims on those five).
- However it changes between pages, paging forward or backward shows no row twice. Once the paging ends, it has shown every row beyond its starting marker that stayed visible throughout. It needn't end if keys keep arriving ahead of it (`page_through_changes`).

**Who calls `is_deleted`**
- For one sample type of item, listing an Index or a Store never calls `is_deleted` (`index_never_asks_what_is_deleted`, `store_never_asks_what_is_deleted`).
- For the same type, nor does `list` when it hides nothing (`list_asks_only_to_hide`). Nothing else about speed is proved.

## What's only tested
- **Listings are quick.** Tests count a page's steps to show that it leaps over large folders, repeated keys and deleted items, and that a huge page size with a small byte limit costs what a few rows do. Others time pages on a million keys. A proof of this would need every `Item` to promise what its `key` costs.
- **A Store's changes and lookups are quick, and its memory follows the items that it holds.** They're timed on a million keys, and two million puts and removals have to stay within 512 KB.
- **A program that imports the package can be released,** even under `must not panic`. The tests release and run the examples above, programs with many types of item and with claims of their own, and the ways round the first three limits on releasing.
- **A few small things are as described.** These are that a Text's or a Str's key is its bytes, a `Query`'s defaults, and the wording of `OutOfOrder`.

Pages and a Store's changes are also compared with those of a slow, plain version, on generated items and on every list that can be made of seven awkward keys.

To check all of this, run `stet prove --thorough` and then `stet test --thorough --scripts`. AGENTS.md says where the code and each kind of test are.
