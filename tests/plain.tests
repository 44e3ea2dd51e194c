// A slow, plain version of the listing and of a Store, written from the spec's words. It reads
// every item, takes keys apart at their separators, and uses only the package's types.

import folders { Kind, Marker, Page, Query, Row }
import ./samples { Object }

// These are a Row and a Page that own their names, so that they can be built up and kept.
pub data OwnedRow { kind: Kind, name: List<u8>, position: Size, descendants: Size? }
pub data OwnedPage { rows: List<OwnedRow>, previous: Marker?, next: Marker? }

pub fn owned_rows(rows: [Row]) -> List<OwnedRow> {
  rows.map(row => OwnedRow {
    kind: row.kind,
    name: row.name,
    position: row.position,
    descendants: row.descendants,
  })
}

pub fn owned_page(page: Page) -> OwnedPage {
  OwnedPage { rows: owned_rows(page.rows), previous: page.previous, next: page.next }
}

fn kind_and_name(key: [u8], prefix: [u8], separator: u8) -> (Kind, List<u8>) {
  if not key.starts_with(prefix) { return (:entry, key) }
  parts = key[prefix.size..].split(separator).list()
  if parts.size == 1 { (:entry, key) } else { (:folder, concat([prefix, parts[0], [separator]])) }
}

fn is_visible_under(object: Object, prefix: [u8], query: Query) -> Bool {
  object.key.starts_with(prefix) and not (query.hide_deleted and object.deleted)
}

// All the rows under the query's prefix, with no paging.
pub fn all_rows(objects: [Object], query: Query) -> List<OwnedRow> {
  var rows = unjoined_rows(objects, query)
  for edit row in rows {
    while query.join_chains and row.kind is :folder {
      inside = unjoined_rows(objects, Query { ..query, prefix: row.name })
      if inside.size != 1 or inside[0].kind is :entry { break }
      row = inside[0]
    }
  }

  rows
}

pub fn unjoined_rows(objects: [Object], query: Query) -> List<OwnedRow> {
  var rows = List<OwnedRow>()
  for position, object in objects {
    if not is_visible_under(object, query.prefix, query) { continue }
    (kind, name) = kind_and_name(object.key, query.prefix, query.separator)
    if rows.any(row => row.kind == kind and row.name == name) { continue }
    var row = OwnedRow { kind, name, position, descendants: none }
    if kind is :folder and query.count_descendants {
      row.descendants = objects.count(other => is_visible_under(other, name, query))
    }

    rows.push(row)
  }

  rows.sorted_by(row => row.name[..])
}

pub fn list(objects: [Object], query: Query) -> OwnedPage {
  all = all_rows(objects, query)
  cut = match query.marker {
    :first => 0
    :last => all.size
    :after(marker) => all.count(row => row_name(row.name, query) <= row_name(marker, query))
    :before(marker) => all.count(row => row_name(row.name, query) < row_name(marker, query))
  }

  var (start, end) = match query.marker {
    :first | :after(_) => (cut, cut + min(query.page_size, all.size - cut))
    :last | :before(_) => (cut - min(query.page_size, cut), cut)
  }

  // A page that's over the byte limit loses rows from the end away from its marker, but keeps one.
  while end - start > 1 and all[start..end].sum(row => row.name.size) > query.byte_limit {
    if query.marker is :first | :after(_) { end -= 1 } else { start += 1 }
  }

  var previous: Marker? = none, next: Marker? = none
  if start > 0 {
    previous = if start < end { :before(all[start].name) } else { :last }
  }

  if end < all.size {
    next = if start < end { :after(all[end - 1].name) } else { :first }
  }

  OwnedPage { rows: all[start..end], previous, next }
}

pub fn row_name(key: [u8], query: Query) -> List<u8> {
  kind_and_name(key, query.prefix, query.separator).1
}

// Takes out the chosen objects, and returns them.
pub fn remove(edit objects: List<Object>, is_chosen: fn(Object) -> Bool) -> List<Object> {
  removed = objects.filter(is_chosen)
  objects.retain(object => not is_chosen(object))
  removed
}

pub fn put(edit objects: List<Object>, object: Object) -> List<Object> {
  replaced = remove(edit objects, other => other.key == object.key)
  objects.push(object)
  objects.sort_by(other => other.key[..])
  replaced
}

pub fn look_up(objects: [Object], key: [u8]) -> Object? {
  copies = objects.filter(object => object.key == key)
  copies.first_where(object => not object.deleted) else copies.first()
}
