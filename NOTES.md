# Notes

## Rules that must always hold
1. When I page through a list that hasn't changed, in either direction, I see each entry and each folder exactly once, in order. If a Store changes between my pages, I still see no row twice, and I miss none that was visible throughout.
2. I never see a hidden item, or a folder that has nothing visible in it.
3. A key that is also a folder's name shows up both as an entry and as a folder.
4. A page takes rows from its marker on, until they run out, it reaches the page size, or the next would take its names over the byte limit. It's over that limit only if it's one row that's too long by itself, and the limit changes nothing about the rows that it keeps. It offers another page exactly when there's more to see.
5. A folder's count is the number of visible items beneath it, at any depth.
6. Joining a chain of folders never takes me past anything that I could have seen.
7. A huge folder doesn't slow down the listing that it's in: the items beneath it are leapt over, and not read. Only hiding deleted items without an Index or a Store reads more (see README.md).
8. A change to a Store affects only the keys that it names, and afterwards every page is exactly what a plain listing of the Store's items would give.
9. A program that runs correctly with my own type of item isn't refused at release over something inside the package, apart from the limits that README.md gives.

## Other rules
- The key "a/" is an entry inside the folder "a/", and not beside it, so it's part of that folder's count. The key "a" is an entry beside that folder.
- Equal keys in a given list make one entry, which is visible if any of them is live, and each of them counts.
- A prefix needn't end with the separator. "a/c" lists the entry "a/cat" and the folder "a/c/", but nothing inside that folder.
- An empty part counts as a part, so the folder "a/" may hold the folder "a//".
- A marker stands for the whole row that it falls in, and that row is left out in both directions. After "a/b" at the top level comes whatever follows the folder "a/".
- A marker beyond all the rows gives an empty page, whose `previous` is `:last` or whose `next` is `:first` if there are rows on that side.
- A chain is never joined down to an entry, and a visible key such as "a/" stops the chain at that folder.
- A chain is joined in full even if a shorter name would have fitted the byte limit.
- The empty key takes up no bytes, so it fits on a page that has exactly reached its byte limit. It never shares a page with a row that's too long.
- A Store's change, lookup or read of one position costs about as much as a search, plus a little for each item handed back.
