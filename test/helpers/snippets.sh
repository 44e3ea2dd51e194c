# Pieces of Stet that more than one script puts in its programs.

# An item whose key is just its first 16 bytes, and a function that makes one from some text.
sliced_item='data File { record: List<u8> }

File is Item {
  fn key(self) -> [u8] { @record.first_items(16) }
}

fn file(text: Str) -> File { File { record: text.bytes } }'

# A function whose claim has nothing to do with the package. `double(2)` is 4.
unrelated_claim='fn double(number: u8) -> Int {
  claim result >= number

  Int(number) * 2
}'
