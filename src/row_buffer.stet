// Collects a page's rows, and keeps their names to the byte limit.

import ../folders { ByteLimit, Row, no_byte_limit }
import ./rules

// `room` is what the names leave of the limit. It's negative if the first was too long by itself.
pub type RowBuffer { pub readonly rows: List<Row>, byte_limit: ByteLimit, room: Int }
  where room >= 0 or not rows.is_empty()

// Whether the rows keep to this limit, and the room is right for them.
pub spec fn RowBuffer.keeps_to(self, byte_limit: Int) -> Bool {
  @byte_limit == byte_limit
    and rules.is_within(@rows, byte_limit)
    and @room == byte_limit - if byte_limit == no_byte_limit { 0 } else { rules.name_bytes(@rows) }
}

pub fn RowBuffer.new(byte_limit: ByteLimit) -> RowBuffer {
  RowBuffer { rows: [], byte_limit, room: byte_limit }
}

// Any name fits an empty page, or paging would never get past one that's longer than the limit.
pub fn RowBuffer.fits(self, name: [u8]) -> Bool { name.size <= @room or @rows.is_empty() }

pub inline fn RowBuffer.push(edit self, take row: Row) {
  require @fits(row.name)

  name_size = row.name.size
  @rows.push(row)
  if @byte_limit != no_byte_limit { @room -= name_size }
}

pub fn RowBuffer.into_rows(take self) -> List<Row> { take @rows }
