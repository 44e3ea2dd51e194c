# Notes

## Open questions about the spec
None.

## Rules that must always hold
1. When I page through a list that hasn't changed, in either direction, I see each entry and each folder exactly once, in order.
2. I never see a hidden item, or a folder that has nothing visible in it.
3. A key that is also a folder's name shows up both as an entry and as a folder.
4. A page is full unless it's the last one that way, and it offers another page exactly when there's more to see. It's full when it has reached the page size, or when the next row would take it over the byte limit.
5. A folder's count is the number of visible items beneath it, at any depth.
6. Joining a chain of folders never takes me past anything that I could have seen.
7. A huge folder doesn't slow down the listing that it's in: the items beneath it are leapt over, and not read. Only hiding deleted items without an Index or a Store reads more (see README.md).
8. A change to a Store affects only the keys that it names, and afterwards every page is exactly what a plain listing of the Store's items would give.
9. If the Store changes between my pages, forward or backward, I see no row twice, and I miss none that was visible throughout.
10. A byte limit only shortens a page, at the end away from its marker. Each row that's left has the same kind, name, position and count as without it.
11. A page's names never add up to more than its byte limit, unless the page is one row that's too long by itself.
12. A program that gives no byte limit builds, and gets the same answers as fast, as if there were no such option.
13. A program that runs correctly with my own type of item isn't refused at release over something inside the package, apart from the limits that README.md gives.

## Other rules
- The key "a/" is an entry inside the folder "a/", and not beside it. The key "a" is an entry beside that folder.
- The separator is one byte, of any value, so it can't be "::" or "§".
- Equal keys in a given list make one entry, which is visible if any of them is live, and each of them counts. A put is the way to supersede them.
- A plain listing trusts the order of its list. It hides deleted items by default, so its counts may read the whole folder.
- Binary keys go in the caller's own type of item. A bare `List<u8>` isn't an Item.
- A prefix needn't end with the separator. "a/c" lists the entry "a/cat" and the folder "a/c/", but nothing inside that folder.
- An empty part counts as a part, so the folder "a/" may hold the folder "a//".
- A marker stands for the whole row that it falls in, and that row is left out in both directions. After "a/b" at the top level comes whatever follows the folder "a/".
- A marker beyond all the rows gives an empty page, whose `previous` is `:last` or whose `next` is `:first` if there are rows on that side.
- A count is of items and not of subfolders. It includes a key such as "a/" that is the folder's own name.
- A chain is never joined down to an entry, and a visible key such as "a/" stops the chain at that folder.
- A Store starts empty or from a sorted list, and refuses an unsorted one as an Index does.
- A put replaces every item with exactly its key, deleted or not, and hands those back in order. A deleted item is kept like any other, even if its key is new.
- Removing a key or a prefix hands back every such item in order, deleted or not. Removing the key "a" leaves "a/b", the empty prefix empties the Store, and a missing key changes nothing.
- A lookup gives the first live item with exactly the key, else the first deleted one, else nothing.
- A position in a Store is an item's place among all the items held now, deleted ones included.
- A row that comes or goes during the paging may be seen or not. A joined folder is the same row even if its chain has since grown or shrunk.
- A change, a lookup or reading one position costs about as much as a search, plus a little for each item handed back. A Store's memory follows the items held, and not the number of changes made.
- The empty key takes up no bytes, so it fits on a page that has exactly reached its byte limit. It never shares a page with a row that's too long.
- A chain is joined in full even if a shorter name would have fitted the byte limit.
- A huge page size with a small byte limit costs about what a page of that few rows does. The folder that doesn't fit isn't counted.
