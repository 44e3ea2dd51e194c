// Why the keys of a row are next to each other in a sorted list.

import ../rules { is_rolled_up, row_name }

pub proof fn prefix_is_shared_between(prefix: [u8], key: [u8], later: [u8]) {
  require prefix <= key <= later, later.starts_with(prefix)
  decreases prefix.size
  claim key.starts_with(prefix)

  if prefix.size > 0 { prefix_is_shared_between(prefix[1..], key[1..], later[1..]) }
}

pub proof fn name_starts_key(key: [u8], prefix: [u8], separator: u8) {
  spec name = row_name(key, prefix, separator)

  claim key.starts_with(name) and name <= key
  claim name.starts_with(prefix) == key.starts_with(prefix)
  claim if is_rolled_up(key, prefix, separator) {
    name.size > prefix.size and name[name.size - 1] == separator
  } else {
    name == key
  }
}

// Two keys share a row if the second starts with the first one's folder, or is the same entry.
pub proof fn same_row(key: [u8], other: [u8], prefix: [u8], separator: u8) {
  spec name = row_name(key, prefix, separator)

  claim (row_name(other, prefix, separator) == name)
    == if is_rolled_up(key, prefix, separator) { other.starts_with(name) } else { other == name }

  unfold row_name(key, prefix, separator)
}

pub proof fn names_keep_order(key: [u8], later: [u8], prefix: [u8], separator: u8) {
  require key <= later
  claim row_name(key, prefix, separator) <= row_name(later, prefix, separator)

  name_starts_key(key, prefix, separator)

  // If the key sorts between the later one and that one's row name, the two share a row.
  if row_name(later, prefix, separator) <= key {
    name_starts_key(later, prefix, separator)
    prefix_is_shared_between(row_name(later, prefix, separator), key, later)
    same_row(later, key, prefix, separator)
  }
}
