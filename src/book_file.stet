// The file that the record book is kept in. Other games may be using it too.
import io
import json
import ./book { Book, News, keeps_records }
import ./game { Game }
import ./nights { Night }

// The screen waits during a save, so it can't wait for good on a game that's been suspended.
const longest_wait = 5s

// It has no path if there's no home folder.
pub data BookFile { path: Path? }

fn parse(contents: [u8]) -> Book {
  if contents.is_empty() { Book.new() } else { json.decode_saved<Book>(contents) }
}

// Returns none if the file can't be read as a book.
pub fn BookFile.read(self) -> Book? {
  claim never uses files except [files.read]

  // A pipe or a device could keep a read waiting for good.
  path = try @path
  found = io.stat(path) catch _ { return none }
  if found is some(stat) and stat.kind is not :file { return none }

  contents = io.read(path) catch e {
    return if e.reason is :missing { Book.new() } else { none }
  }

  parse(contents) catch _ { none }
}

pub fn BookFile.opening_night(self, sky_number: u32) -> Night {
  @read()?.opening_night(sky_number) else 1
}

// Adds a landing to the book as it is now. Returns none if it wasn't saved.
pub fn BookFile.record(self, sky_number: u32, descent: Game) -> News? {
  proved require descent.ending == :landed and descent.start_cloud == 0
  claim never uses files except [io.update]
  claim before with_landing(_, number, landing) {
    number == sky_number and identical(landing, descent)
  }

  path = try @path
  var news: News? = none

  // As a cleanup, it finishes even if a signal is stopping the program.
  as_cleanup(() => io.update(path, wait: longest_wait, f: contents => {
    (updated, found) = with_landing(contents else [], sky_number, descent)
    news = found
    updated.into_bytes()
  })) catch _ {
    return none
  }

  news
}

// What the file is to hold after a landing. It fails unless the file held a book.
fn with_landing(contents: [u8], sky_number: u32, descent: Game) -> (Text, News) {
  proved require descent.ending == :landed and descent.start_cloud == 0

  // What's written reads back as a book that has every record of the old one, or a better one.
  claim if succeeds {
    any parse(read) returned had {
      read == contents and any has: Book { json.spells(result.0, has) and keeps_records(had, has) }
    }
  }

  claim before Book.record(_, number, landing) {
    number == sky_number and identical(landing, descent)
  }

  var records = parse(contents)
  news = records.record(sky_number, descent)
  (json.encode(records), news)
}
