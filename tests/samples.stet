// The one type of item that the tests and the timing scripts use. It isn't in a .tests file, since
// a script can't import one.

import ../folders { Item }

// The package never sees the version, so it tells apart objects that have the same key.
pub data Object { key: List<u8>, deleted: Bool = false, version: u8 = 0 }

pub Object is Item {
  fn key(self) -> [u8] { @key }
  fn is_deleted(self) -> Bool { @deleted }
}

// A key that's written with a leading "-" makes a deleted object.
pub fn object(key: Str) -> Object {
  Object { key: key.trim_prefix("-").bytes, deleted: key.starts_with("-") }
}

pub fn objects(keys: [Str]) -> List<Object> { keys.map(key => object(key)) }
