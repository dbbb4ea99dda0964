import system { FakeDisk, FakeLog }
import tasks
import ./marks
import ./pilot

with Fs, Disk, FileInfo, FileControl = FakeDisk.new(), Log = FakeLog.new()

// The book that tests keep on their fake disk.
pub fn shelf() -> BookFile { BookFile { path: "book" } }

test "a missing or empty file is an empty book, and takes a landing" {
  if each(false, true) { Fs.files["book"] = [] }
  landing = pilot.landing(3, 2)
  expect shelf().read() == Book.new()
  expect shelf().record(3, landing) == News { time: true, score: true, medal: true }
  expect shelf().read().best(3, 2) == marks.of_landing(landing)
  expect shelf().record(3, landing) == News { time: false, score: false, medal: false }
}

const record = `[{"sky_number":3,"night":1},{"ticks":1027,"score":1580,"medal":"silver"}]`
const saved = `{"bests":[` + record + `]}`

test "a book that this version saved can be read" {
  Fs.files["book"] = copy saved.bytes
  expect shelf().read().best(3, 1) == marks.Marks { ticks: 1027, score: 1580, medal: :silver }
}

test "a file that isn't a book can't be read, and is never changed" {
  contents: Text = each(
    "buy milk",
    "\n",
    `{}`,
    `[]`,
    `{"bests":null}`,
    `{"bests":[],"shopping":"milk"}`,
    saved[..saved.size - 1],
    saved + "buy milk",
    saved.replace(`"night":1`, `"night":8`),
    saved.replace("1027", "9223372036854775807"),
    saved.replace("silver", "tin"),
    saved.replace(record, record + "," + record.replace("1580", "10")),
  )

  Fs.files["book"] = copy contents.bytes
  expect shelf().read() fails :unreadable
  expect shelf().record(3, pilot.landing(3, 1)) is none
  expect io.read_text("book") == contents
}

test "a missing folder is told from a missing file, however the path is written" {
  paths: List<Path> = [
    "nodir/book", "a/b/book", "nodir/", "nodir/.", "nodir/../book", "/nodir/book",
  ]
  file = BookFile { path: paths[each(0..6)] }
  expect file.trouble() == :no_folder and file.record(3, pilot.landing(3, 1)) is none
  expect BookFile { path: "./book" }.trouble() is none
}

test "a device or a folder isn't a book" {
  Fs.files["/dev/printer"] = []
  io.make_folders("folder")
  file = BookFile { path: if each(true, false) { "/dev/printer" } else { "folder" } }
  expect file.read() fails :unreadable
  expect file.record(3, pilot.landing(3, 1)) is none
}

test "a landing isn't saved on a full disk, in a forbidden file or with no path" {
  Fs.files["book"] = copy saved.bytes
  landing = pilot.landing(3, 2)
  Fs.free_bytes = 0
  expect shelf().record(3, landing) is none and io.read_text("book") == saved
  (Fs.free_bytes, Fs.denied) = (1_000_000, ["book"])
  expect shelf().record(3, landing) is none
  expect shelf().read() fails :unreadable
  nowhere = BookFile { path: none }
  expect nowhere.record(3, landing) is none
  expect nowhere.read() fails :no_home
}

test "a power cut at any point in a save loses no earlier record" {
  _ = shelf().record(3, pilot.landing(3, 1))
  before = shelf().read()
  landing = pilot.landing(3, 2)
  Disk.power_loss_after = each(0..12)
  news = shelf().record(3, landing)
  Disk.restart(each(0..10))
  after = shelf().read()
  expect after.best(3, 1) == before.best(3, 1)
  expect after.best(3, 2) == marks.of_landing(landing) or (news is none and after == before)
}

test "games that save at the same time lose none of each other's records, whatever fails" {
  landings = [pilot.landing(3, 1), pilot.landing(3, 2), pilot.landing(3, 3)]
  all_news = simulate(() => tasks.map_index(3, at => shelf().record(3, landings[at])))
  after = shelf().read()
  for at, news in all_news {
    best = after.best(3, at + 1)
    expect best == marks.of_landing(landings[at]) or (news is none and best is none)
  }
}
