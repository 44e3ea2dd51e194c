// Keeps the code of an importer's item out of the package's proofs.
//
// An importer who has claims proves the package's again, for their own item. A proof that sees
// `item.key()` sees their code, and may get lost in a slice, or stop at a panic. So:
// - A new claim should use `key_of` and `is_deleted`, unless it's written for users.
// - One that is, on a public function or in proved.stet, uses `item.key()` and `item.is_deleted()`,
//   since users can't name these. So do the steps that prove it. That's why README.md has a limit
//   on claims that rely on a Store's changes or lookups.
// - Code that runs gets a key by `read_key`, and calls `item.is_deleted()` directly.

import ../folders { Item }

// If the item's function wouldn't return, any value will do, since no code can have read it.
pub spec fn key_of<T: Item>(item: T) -> [u8] {
  opaque

  if item.key() returns _ { item.key() } else { [] }
}

pub spec fn is_deleted<T: Item>(item: T) -> Bool {
  opaque

  item.is_deleted() returns _ and item.is_deleted()
}

// There's none like this for `is_deleted`, since an item's may list its own children, and then the
// claim would depend on itself.
pub fn read_key<T: Item>(item: T) -> [u8] {
  from item
  claim result == key_of(item)

  item.key()
}
