// Decides which row a key belongs to.

import ../folders { Kind, Query }
import ./rules { is_rolled_up, row_name }

// Returns the kind and the name of a key's row. A key from outside the prefix, as a marker may be,
// stands for itself.
pub fn row_of(key: [u8], query: Query) -> (Kind, [u8]) {
  from key
  claim (result.0 is :folder) == is_rolled_up(key, query.prefix, query.separator)
  claim result.1 == row_name(key, query.prefix, query.separator)
  claim every other: [u8] {
    is_in_row(other, result.0, result.1)
      == (row_name(other, query.prefix, query.separator) == result.1)
  }

  rest = key.strip_prefix(query.prefix) else return (:entry, key)
  at = rest.find(query.separator) else return (:entry, key)
  (:folder, key[..query.prefix.size + at + 1])
}

pub fn is_in_row(key: [u8], kind: Kind, name: [u8]) -> Bool {
  match kind {
    :entry => key == name
    :folder => key.starts_with(name)
  }
}

// Returns the name of the deepest folder that holds two keys from `folder`. The keys that sort
// between them are in it too.
pub fn deepest_folder(folder: [u8], first: [u8], last: [u8], separator: u8) -> [u8] {
  from folder, first
  claim if folder.last() == separator and first.starts_with(folder) and last.starts_with(folder) {
    result.last() == separator
      and result.starts_with(folder)
      and first.starts_with(result)
      and last.starts_with(result)
  }

  claim every other: [u8] {
    if other.last() == separator and first.starts_with(other) and last.starts_with(other) {
      other.size <= result.size
    }
  }

  shared_start = first.common_prefix(last)
  at = shared_start.find_last(separator) else return folder
  shared_start[..at + 1]
}
