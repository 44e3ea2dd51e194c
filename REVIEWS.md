# Reviews

## 2027-01-09, second review, at 4d5e0b8
**Two bugs were found. Both stop a program that imports the package from being released.** No wrong page or lost item was found.

README.md says that an item can be "your own type with a line for the trait `Item`", and lists as tested "that a program which imports the package can be released". The Store's ticket asked for that too. To see either bug, run `stet new . tool empty` and `stet add DIR local/folders` in an empty folder, and save the program as src/main.stet.

### Bug 1. A program with a Store can't be released for some ordinary types of item
```stet
import local/folders { Item }
import local/folders/store { Store }

data F { record: List<u8> }

F is Item {
  fn key(self) -> [u8] { @record.first_items(16) }
}

fn main() {
  var store = Store<F>.empty()
  store.put(F { record: [1, 2] })
  Console.print("{store.size()}")
}
```
- **Right answer:** `stet release` builds it, and it prints 1, as it does under `stet run`. The program has no claim or `must` line of its own, and its `key` can't panic.
- **What happened:** "release: FAILED: the claim at deps/local.folders/store.stet:112 isn't proved", and nothing was built. `--fresh` and `--thorough` don't help, and the importer's `stet prove` fails too. With `@record` as the key, it releases.

These items were refused too, in a program that calls `Store.new`, `put` and `list`. Every one of them releases with `list` and with an Index.

| The item | Its member | The claim that's refused |
|-|-|-|
| `{ record: List<u8>, key_size: Size } where key_size <= record.size` | `key` is `@record[..@key_size]` | store.stet:112 |
| The same with no `where` | the same | store.stet:19 |
| `{ name: [u8; 32], size: Int } where 0 <= size <= 32` | `key` is `@name[..@size]` | store.stet:112 |
| `{ line: Text, start: Size, end: Size } where start <= end <= line.size` | `key` is `@line.bytes[@start..@end]` | store.stet:112 |
| `{ key: List<u8> } where key.size >= 8` | `key` is `@key[..@key.size - 8]` | store.stet:112 |
| `{ key: Text }` | `key` is `@key.bytes[1..]` | store.stet:19 |
| `{ key: Text, versions: List<Bool> }`, whose key is whole | `is_deleted` is `@versions.last() else panic("no version")` | src/tree.stet:31 |

The last releases with `else true`, or as `@versions[0]`. Keys made by `cut`, `trim_prefix` or `strip_prefix` release too.

### Bug 2. A program with an Index of items that each hold a Store can't be released
```stet
import local/folders { Index, Item, Query }
import local/folders/store { Store }

type Bucket { name: Text, files: Store<Text> }

Bucket is Item {
  fn key(self) -> [u8] { @name.bytes }
}

fn main() {
  buckets = [Bucket { name: "a", files: Store.empty() }].list()
  index = Index.new(buckets)
  var bucket = copy index.items[0]
  bucket.files.put("x")
  query = Query { page_size: 5 }
  Console.print("{index.list(query).rows.size} {bucket.files.list(query).rows.size}")
}
```
- **Right answer:** `stet release` builds it, and it prints `1 1`, as it does under `stet run`.
- **What happened:** "deps/local.folders/folders.stet:129:3: error: unproved: This value may not satisfy its `where` clause, and `must not panic` covers it. This is in package `local/folders`. Its author needs to fix it." Nothing was built. `stet prove` passes, so it only shows at shipping.

It's also refused if `main` just calls `Index.new(buckets)` and `Store.new(buckets)`. With `Index.new(buckets)` alone it releases, and so does a Store of such items with no Index.

### For the owner to decide
The three points of the review below still stand. These two are new, and README.md warns of neither.
1. **An item that has a field named `is_deleted` is still listed,** unless its line for `Item` also defines the function. `data F { key: Text, is_deleted: Bool }`, with only `key` in its line, gets no warning and shows deleted items. Should `is_deleted` have a default?
2. **A Store that's a field of a server's `shared_state` takes 31 ms for each put,** on a million keys, against a few µs elsewhere. That library copies such a field for every change, and it's where Stet's guide tells a server to keep its state. Should README.md say where to keep a Store?

### What was tried
It was all from separate programs that import the package, and on what the review below left out.
- **Releases.** About 25 types of item, by `list`, an Index and a Store, and each mix of Indexes and Stores of two types in one program. Only those above failed.
- **JavaScript and Wasm.** In each build, 32,062 random pages by all three matched a new model, as did the changes and lookups between them. In 8,922 walks to the end of a changing Store, no row came twice and none that stayed visible was missed. Changes and pages stayed quick on a million keys.
- **Misuse.** Editing an Index's items or a looked-up item, using that item after a change, removing by a row's name without copying it, comparing or saving Stores, and a separator of two bytes are all refused by the compiler. An unchecked byte limit of 0 panics.
- **Sizes.** Keys of 1 MB that are 500,000 folders deep, 100,000 items of 4 KB, and a Store in a Map or passed by value were all quick. An Index took 8 bytes an item more than a list and a Store 58, as README.md says. Refilling a Store three times added 2%.

## 2027-01-09, at 5cc6a47
**No bug was found.**

### For the owner to decide
README.md already names each of these gaps. They're listed since they could hurt a user, worst first.
1. **A page can be over its byte limit, and nothing on the page says so.** With a limit of 4, the keys "a", "bbbbbbbb" and "c" give a middle page of 8 bytes, which a reply sized to the limit can't hold. Joining can cause it too: "b/c/d/1" gives "b/c/d/", which is 6 bytes, though "b/" would fit. This is the open question in NOTES.md. Should such a page be returned, or should the call fail?
2. **`list` gives wrong answers without warning if the keys were sorted part by part.** With a page size of 1, "a/b", "a.txt", "b" never shows "a.txt" going forward, and "a", "a/b", "b/c", "b.txt", "c" was still paging after 1,000 pages. Opening "a/" in "a/b", "a/c", "a.txt", "b" gives an empty page. The spec has the caller sort, and `check_order`, an Index and a Store all refuse such a list. Is that enough?
3. **A plain `list` doesn't always leap while it hides deleted items, as it does by default.** On a million live items, a page of 10 counted folders took 0.8 ms, against 1 µs with hiding off. A joined folder that doesn't fit the byte limit, and ends in a million deleted items, also cost 0.8 ms, against under 1 µs for the same rows by page size. An Index and a Store gave that page in under 1 µs.

### What was tried
All of it was from separate programs that import the package.
- **Answers.** 311,905 random pages, each by `list`, an Index and a Store, matched a new model in Python, as did the puts, removals and lookups between them. They had every option and kind of marker, empty and repeated keys, empty parts, prefixes that end inside a part, the separators 0 and 255 and one inside a UTF-8 character, and limits from 1 to the largest Int.
- **Times.** Paging both ways through a million keys that were flat, in tiny folders, tied in thousands, or nearly or wholly deleted, and through 50,000 that were 500 folders deep. No walk took a second. With no byte limit, none was more than 4% slower than before that option came.
- **Older programs.** Four that rely on a page's size or positions, in a claim or under `must not panic`, release both before and after the byte limit.
- **Other callers.** Items that are variants, arrays, generic or unique; a copy of a Store while the original changes; a put that replaces a million equal keys; four tasks putting into one Store; and large lists under `stet run`.
