# Reviews

## 2027-01-09, at 5cc6a47
**No bug was found.**

### For the owner to decide
README.md already names each of these gaps. They're listed since they could hurt a user, worst first.
1. **A page can be over its byte limit, and nothing on the page says so.** With a limit of 4, the keys "a", "bbbbbbbb" and "c" give a middle page of 8 bytes, which a reply sized to the limit can't hold. Joining can cause it too: "b/c/d/1" gives "b/c/d/", which is 6 bytes, though "b/" would fit. This is the open question in NOTES.md. Should such a page be returned, or should the call fail?
2. **`list` gives wrong answers without warning if the keys were sorted part by part.** With a page size of 1, "a/b", "a.txt", "b" never shows "a.txt" going forward, and "a", "a/b", "b/c", "b.txt", "c" was still paging after 1,000 pages. Opening "a/" in "a/b", "a/c", "a.txt", "b" gives an empty page. The spec has the caller sort, and `check_order`, an Index and a Store all refuse such a list. Is that enough?
3. **A plain `list` doesn't always leap while it hides deleted items, as it does by default.** On a million live items, a page of 10 counted folders took 0.8 ms, against 1 µs with hiding off. A joined folder that doesn't fit the byte limit, and ends in a million deleted items, also cost 0.8 ms, against under 1 µs for the same rows by page size. An Index and a Store gave that page in under 1 µs.

### What was tried
All of it was from separate programs that import the package.
- **Answers.** 311,905 random pages, each by `list`, an Index and a Store, matched a new model in Python, as did the puts, removals and lookups between them. They had every option and kind of marker, empty and repeated keys, empty parts, prefixes that end inside a part, the separators 0 and 255 and one inside a UTF-8 character, and limits from 1 to the largest Int.
- **Times.** Paging both ways through a million keys that were flat, in tiny folders, tied in thousands, or nearly or wholly deleted, and through 50,000 that were 500 folders deep. No walk took a second. With no byte limit, none was more than 4% slower than before that option came.
- **Older programs.** Four that rely on a page's size or positions, in a claim or under `must not panic`, release both before and after the byte limit.
- **Other callers.** Items that are variants, arrays, generic or unique; a copy of a Store while the original changes; a put that replaces a million equal keys; four tasks putting into one Store; and large lists under `stet run`.
