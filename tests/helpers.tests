// Gets pages and shows them, for the tests that spell out what they expect.

import folders { Index, Page, Query }
import ../store { Store }
import ./samples { Object }

// Returns the page that `list` gives, and expects the same of an Index and of a Store.
pub fn agreed_page(items: [Object], query: Query) -> Page {
  from items

  page = folders.list(items, query)
  expect Index<Object>.new(items).list(query) == page
  expect Store<Object>.new(items).list(query) == page
  page
}

pub fn names(page: Page) -> List<Text> { page.rows.map(row => row.name.utf8_lossy()) }

// Shows all that each row says, as in "entry a at 0" and "folder b/ at 1, count 2".
pub fn describe(page: Page) -> List<Text> {
  page.rows.map(row => {
    count = if row.descendants is some(descendants) { ", count {descendants}" } else { "" }
    "{row.kind} {row.name.utf8_lossy()} at {row.position}{count}"
  })
}
