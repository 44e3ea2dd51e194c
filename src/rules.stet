// Says what a right answer is, for the claims. None of this is compiled, and it calls none of the
// code that it judges.

// Whether a key is inside a folder under the prefix, rather than directly under it.
pub spec fn is_rolled_up(key: [u8], prefix: [u8], separator: u8) -> Bool {
  key.starts_with(prefix) and any at in prefix.size..key.size { key[at] == separator }
}

// A key's row is named by the key, up to and including the first separator after the prefix.
pub spec fn row_name(key: [u8], prefix: [u8], separator: u8) -> [u8] {
  opaque

  if not key.starts_with(prefix) { return key }
  at = key[prefix.size..].find(separator) else return key
  key[..prefix.size + at + 1]
}
