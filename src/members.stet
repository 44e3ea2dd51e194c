// Gives an item's key, and whether it's deleted, in a way that proofs needn't look into.
//
// An importer who has claims proves the package's again, for their own item. A proof that sees
// `item.key()` sees their code, and may get lost in a slice, or stop at a panic. So the package's
// proofs use `key_of` and `is_deleted`, and its code calls `read_key`.

import ../folders { Item }

// If the item's function wouldn't return, any value will do, since no code can have read it.
pub spec fn key_of<T: Item>(item: T) -> [u8] {
  opaque

  if item.key() returns _ { item.key() } else { [] }
}

pub spec fn is_deleted<T: Item>(item: T) -> Bool {
  opaque

  item.is_deleted() returns _ and item.is_deleted()
}

// There's none like this for `is_deleted`, since an item's may list its own children, and then the
// claim would depend on itself.
pub fn read_key<T: Item>(item: T) -> [u8] {
  from item
  claim result == key_of(item)

  item.key()
}
