# Notes

## Open questions about the spec
- **Is "a/" a key that "appears both as an entry and as a folder"?** Beside "a/b", the key "a" is an entry next to the folder "a/". The key "a/" is taken to be inside the folder "a/", as in S3, so it's an entry one level down, and no page has two rows with one name.
- **May two items have the same key?** They may. They make one entry, which is visible if any of them is, since a marker couldn't resume between two rows with one name. So a deleted copy doesn't hide a live one, as a tombstone in a versioned store would, and a folder with three copies of one key counts 3 but opens to one entry.
- **What is a "separator symbol"?** It's taken to be one byte, of any value. Keys are bytes, and are sorted as bytes. So "::" or "§" can't be the separator.
- **Should `list` refuse keys that it sees are out of order?** It trusts the caller, since the spec says that they're sorted. Paging by 2 through "a/b", "a.txt" and "b", which are sorted part by part, gives the first page forever. It could fail with `OutOfOrder` when the rows that it reads don't ascend, but then every call could fail, and it would still miss disorder that it leaps over.
- **Must a count leap without an Index?** With the default `hide_deleted`, it reads the whole folder, even if nothing is deleted, which takes about 1 ms for a million items. The alternatives are to hide only on request, or to offer counts only by an Index.

## Rules that must always hold
1. When I page through a list that hasn't changed, in either direction, I see each entry and each folder exactly once, in order.
2. I never see a hidden item, or a folder that has nothing visible in it.
3. A key that is also a folder's name shows up both as an entry and as a folder.
4. A page is full unless it's the last one that way, and it offers another page exactly when there's more to see.
5. A folder's count is the number of visible items beneath it, at any depth.
6. Joining a chain of folders never takes me past anything that I could have seen.
7. A huge folder doesn't slow down the listing that it's in: the items beneath it are leapt over, and not read. Only hiding deleted items without an Index reads more (see README.md).

## Other rules
- A prefix needn't end with the separator. "a/c" lists the entry "a/cat" and the folder "a/c/", but nothing inside that folder.
- An empty part counts as a part, so the folder "a/" may hold the folder "a//".
- A marker stands for the whole row that it falls in, and that row is left out in both directions. After "a/b" at the top level comes whatever follows the folder "a/".
- A marker beyond all the rows gives an empty page, whose `previous` is `:last` or whose `next` is `:first` if there are rows on that side.
- A count is of items and not of subfolders. It includes a key such as "a/" that is the folder's own name, and each of several items with the same key.
- A chain is never joined down to an entry, and a visible key such as "a/" stops the chain at that folder.
