// A program that uses the package. It browses a short list of files, some of them deleted.

import folders { Item, Query, Row }

data File { path: Text, bytes: Int, deleted: Bool = false }

File is Item {
  fn key(self) -> [u8] { @path.bytes }
  fn is_deleted(self) -> Bool { @deleted }
}

fn sample_files() -> List<File> {
  [
    File { path: "photos/2026/june/heron.jpg", bytes: 48_200 },
    File { path: "photos/2026/june/otter.jpg", bytes: 51_900 },
    File { path: "photos/2025/blurry.jpg", bytes: 30_100, deleted: true },
    File { path: "notes", bytes: 120 },
    File { path: "notes/monday.txt", bytes: 640 },
    File { path: "notes/trips/oslo.txt", bytes: 2_300 },
    File { path: "drafts/letter.txt", bytes: 900, deleted: true },
    File { path: "readme.txt", bytes: 75 },
    File { path: "todo.txt", bytes: 310 },
  ]
}

fn describe(row: Row, files: [File]) -> Text {
  detail = if row.descendants is some(count) {
    count.with_noun("file", "files")
  } else {
    files[row.position].bytes.with_noun("byte", "bytes")
  }

  "{row.name.utf8_lossy()} ({detail})"
}

fn print_folder(files: [File], prefix: Str) {
  var query = Query { prefix, page_size: 3, count_descendants: true, join_chains: true }, number = 1
  loop {
    page = folders.list(files, query)
    Console.print("/{prefix}, page {number}")
    for row in page.rows { Console.print("  {describe(row, files)}") }
    query.marker = page.next else break
    number += 1
  }
}

fn main() {
  files = sample_files().sorted_by(file => file.path[..])
  print_folder(files, "")
  print_folder(files, "notes/")
}
