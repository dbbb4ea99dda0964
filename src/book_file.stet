// The file that the record book is kept in. Other games may be using it too.
import file_details
import io
import json
import ./book { Book, News, keeps_records }
import ./game { Game }
import ./nights { Night }

// The screen waits during a save, so it can't wait for good on a game that's been suspended.
const longest_wait = 5s

// It has no path if there's no home folder.
pub data BookFile { path: Path? }

fn parse(contents: [u8]) -> Book {
  if contents.is_empty() { Book.new() } else { json.decode_saved<Book>(contents) }
}

// Why there's no book to show or to add to. The instructions give `reason`, and the book's page
// ends with `footnote`.
pub table Trouble | reason: Str                     | footnote: Str {
  no_home         | "no --book, and no home folder" | "The book can't be read"
  no_folder       | "the book's folder is missing"  | "The book's folder is missing"
  unreadable      | "the book can't be read"        | "The book can't be read"
}

// A missing file is an empty book, if there's a folder to make it in.
pub fn BookFile.read(self) -> Book fails Trouble {
  claim never uses files except [files.read]

  // A pipe or a device could keep a read waiting for good.
  path = @path else fail Trouble.no_home
  found = io.stat(path) catch _ { fail Trouble.unreadable }
  if found is some(stat) and stat.kind is not :file { fail Trouble.unreadable }

  contents = io.read(path) catch e {
    if e.reason is not :missing { fail Trouble.unreadable }
    if is_folder_missing(path) { fail Trouble.no_folder }
    return Book.new()
  }

  parse(contents) catch _ { fail Trouble.unreadable }
}

// This is for a path at which nothing was found. The limits list the book and not its folder, so
// `io.stat` can't be asked about that, and a link is followed only into a folder that's there.
fn is_folder_missing(path: Path) -> Bool {
  target = file_details.resolve_link(path) catch e { return e.reason is :denied }
  target.display().ends_with("/") or FileInfo.open_parent(target, :read) is :failed(:missing)
}

// What would keep a landing from being saved, as far as looking can tell.
pub fn BookFile.trouble(self) -> Trouble? {
  _ = @read() catch trouble { return trouble }
  none
}

pub fn BookFile.opening_night(self, sky_number: u32) -> Night {
  @read().opening_night(sky_number) catch _ { 1 }
}

// Adds a landing to the book as it is now. Returns none if it wasn't saved.
pub fn BookFile.record(self, sky_number: u32, descent: Game) -> News? {
  proved require descent.ending == :landed and descent.start_cloud == 0
  claim never uses files except [io.update]
  claim before with_landing(_, number, landing) {
    number == sky_number and identical(landing, descent)
  }

  path = try @path
  var news: News? = none

  // As a cleanup, it finishes even if a signal is stopping the program.
  as_cleanup(() => io.update(path, wait: longest_wait, f: contents => {
    (updated, found) = with_landing(contents else [], sky_number, descent)
    news = found
    updated.into_bytes()
  })) catch _ {
    return none
  }

  news
}

// What the file is to hold after a landing. It fails unless the file held a book.
fn with_landing(contents: [u8], sky_number: u32, descent: Game) -> (Text, News) {
  proved require descent.ending == :landed and descent.start_cloud == 0

  // What's written reads back as a book that has every record of the old one, or a better one.
  claim if succeeds {
    any parse(read) returned had {
      read == contents and any has: Book { json.spells(result.0, has) and keeps_records(had, has) }
    }
  }

  claim before Book.record(_, number, landing) {
    number == sky_number and identical(landing, descent)
  }

  var records = parse(contents)
  news = records.record(sky_number, descent)
  (json.encode(records), news)
}
