// These tests run the real main several times on one simulated machine, and share its disk.
import io
import extra/tui
import server/scenarios {
  HostProcess, becomes_true, main_host, read_file, run_command, start_command, wait,
}
import ./main
import ./scripts { action_at, keys_for, quick, showy }
import ./sight { Cells }
import ./units { second, tick }

fn frame(process: HostProcess) -> tui.Frame {
  var pane = tui.Pane.new(80, 24, 0)
  _ = pane.push(process.terminal_output().bytes)
  pane.frame(0)
}

fn screen(process: HostProcess) -> Text { frame(process).text() }

fn cells(process: HostProcess) -> Cells { sight.cells(frame(process)) }

fn press(process: HostProcess, keys: Str) -> Text {
  process.type_text(keys)
  wait(10ms)
  screen(process)
}

fn open_game(arguments: Str) -> HostProcess {
  process = start_command(arguments, has_terminal: true)
  expect becomes_true(1s, () => screen(process).contains("Enter starts"))
  process
}

// Presses Enter, and then each of the script's keys in the middle of its tick.
fn type_script(process: HostProcess, script: Str) {
  process.type_text("\r")
  start = Clock.monotonic()
  for now in 0..60 * second {
    action = action_at(script, now) else continue
    wait(start + tick * now + tick / 2 - Clock.monotonic())
    process.type_text(keys_for(action))
  }
}

fn land(process: HostProcess, script: Str) -> Text {
  type_script(process, script)
  wait(1200ms)
  screen(process)
}

// ---- The book

test "a landing is in the book at home once its report shows" with scenarios {
  set_time_limit(120s)
  scenarios.run(
    main.main,
    autostart: false,
    settings: ["HOME=home"],
    files: [("home/toy", "")],
    () => {
      first = open_game("--sky 3")
      expect land(first, quick).contains("Caught, in 0:41.08!     Silver")
      first.signal(:kill)
      expect read_file("home/.yoyo-book") is not none
      expect screen(open_game("--sky 3")).contains("no. 3, night 2")

      earlier_sky = open_game("--sky 2")
      expect screen(earlier_sky).contains("no. 2, night 1")
      expect press(earlier_sky, "np").contains("no. 3, night 2")

      again = open_game("--sky 3 --night 1")
      report = land(again, showy)
      expect report.contains("Gold") and report.contains("─ New best: score, medal ─")
      page = press(again, "b")
      expect page.contains("0:41.08    1730   Gold") and page.count("no record") == 6
    },
  )
}

test "two games that share a book keep each other's records" with scenarios {
  scenarios.run(main.main, autostart: false, () => {
    (one, other) = (open_game("--sky 3 --book ours"), open_game("--sky 3 --book ours"))
    expect land(one, showy).contains("─ New best: time, score, medal ─")
    expect land(other, quick).contains("─ New best: time ─")
    expect press(open_game("--sky 3 --book ours"), "b").contains("0:41.08    1730   Gold")
  })
}

test "a file that isn't a book is left as it is, and the game still plays" with scenarios {
  scenarios.run(main.main, autostart: false, files: [("notes.txt", "buy milk")], () => {
    player = open_game("--sky 3 --book notes.txt")
    expect screen(player).contains("no. 3, night 1")
    expect press(player, "b").contains("The book can't be read")
    _ = press(player, "b")
    report = land(player, quick)
    expect report.contains("Silver") and report.contains("This landing wasn't saved")
    expect read_file("notes.txt") == "buy milk"
  })
}

test "a kill, a power cut or a bad disk during a save loses no earlier record" with scenarios {
  set_time_limit(120s)
  book = `{"bests":[[{"sky_number":3,"night":1},{"ticks":1087,"score":1730,"medal":"gold"}]]}`
  scenarios.run(main.main, autostart: false, files: [("book", book)], () => {
    player = open_game("--sky 3 --night 1 --book book")
    player.resize(2, 2)  // This is played for each fault, and drawing takes most of the time.
    type_script(player, quick)
    wait(1s)
    player.resize(80, 24)
    simulate(() => wait(1s))
    page = press(open_game("--sky 3 --book book"), "b")
    if screen(player).contains("New best: time") {
      expect page.contains("0:41.08    1730   Gold")
    } else {
      expect page.contains("0:41.08    1730   Gold") or page.contains("0:43.48    1730   Gold")
    }
  })
}

const no_folder = "A landing won't be saved: the book's folder is missing."
const unreadable = "A landing won't be saved: the book can't be read."
const no_home = "A landing won't be saved: no --book, and no home folder."

test "the instructions and the page say that the book's folder is missing, until it's made"
    with scenarios {
  scenarios.run(main.main, autostart: false, () => {
    player = open_game("--sky 3 --book nodir/book")
    expect screen(player).contains(no_folder)
    expect press(player, "b").contains("─ The book's folder is missing ─")
    player.resize(60, 16)
    expect press(player, "b").contains("│ {no_folder} ")
      and screen(player).contains("↓      unwind")
    expect press(player, "\t").contains("│ {no_folder} ") and screen(player).contains("★ Sleeper")
    expect not main_host().run_function(() => io.exists("nodir"))

    _ = press(player, "\r")
    main_host().run_function(() => io.make_folders("nodir"))
    expect press(player, "p").contains("Enter") and not screen(player).contains("saved")
    expect main_host().run_function(() => io.list_names("nodir")).is_empty()
    main_host().run_function(() => io.remove("nodir"))
    expect press(player, "\rp").contains(no_folder)
  })
}

test "the instructions say why a landing won't be saved, and practice keeps its own line"
    with scenarios {
  scenarios.run(main.main, autostart: false, files: [("notes.txt", "buy milk")], () => {
    for (options, warning) in [("--book notes.txt", unreadable), ("", no_home)] {
      expect screen(open_game(options)).contains(warning)
      practice = screen(open_game("--sky 3 --cloud 15 {options}"))
      expect practice.contains("Practice from cloud 15. A landing won't be saved.")
      expect not practice.contains(warning)
    }

    player = open_game("--book new")
    expect not screen(player).contains("saved")
    player.type_text("q")
    expect player.wait_for_exit(1s) == 0
    expect read_file("new") is none and read_file("notes.txt") == "buy milk"
  })
}

test "with HOME unset or empty, the instructions and the page say that there's no book"
    with scenarios {
  scenarios.run(main.main, autostart: false, () => {
    for setting in ["", "HOME="] {
      player = open_game(setting)
      expect screen(player).contains(no_home)
      expect press(player, "b").contains("╰─ The book can't be read ─")
    }
  })
}

// ---- Practice

test "--cloud 1 is an ordinary game, and a lower cloud never changes the book" with scenarios {
  scenarios.run(main.main, autostart: false, () => {
    expect screen(open_game("--sky 7 --cloud 3 --book ours")).contains("no. 7, night 1")
    expect land(open_game("--sky 3 --cloud 15 --book ours"), "0.2↓ 2.0↓").contains("Caught")
    expect read_file("ours") is none

    whole = open_game("--sky 3 --cloud 1 --book ours")
    expect screen(whole) == screen(open_game("--sky 3 --book ours"))
    report = land(whole, quick)
    expect report.contains("Caught, in 0:41.08!     Silver")
      and report.contains("Score                     1580")
    expect report.contains("─ New best: time, score, medal ─")
    expect screen(open_game("--sky 3 --cloud 15 --book ours")).contains("no. 3, night 2")

    practice = open_game("--sky 3 --night 1 --cloud 15 --book ours")
    expect land(practice, "0.2↓ 2.0↓").contains("─ From cloud 15, so not saved ─")
    expect press(practice, "b").contains("0:41.08    1580   Silver")
  })
}

test "--help gives --cloud" with scenarios {
  scenarios.run(main.main, autostart: false, () => {
    expect run_command("--help").stdout.contains("--cloud N")
  })
}

// ---- Colors

const in_16_colors = "TERM=xterm"
const in_256_colors = "TERM=xterm-256color"
const in_full_color = "TERM=xterm COLORTERM=truecolor"

// Plays for three seconds, until the yo-yo is just above the hand, and returns that screen. Then it
// lands, and all of the words on the way have to be legible.
fn drop_to_hand(terminal: Str) -> Cells {
  player = open_game("{terminal} --sky 3 --cloud 15")
  sight.expect_legible(cells(player))
  type_script(player, "0.2↓ 2.2↓")
  wait(800ms)
  above_hand = cells(player)
  sight.expect_legible(above_hand)
  wait(1s)
  expect screen(player).contains("Caught, in 0:03.28!     Silver")
  expect screen(player).contains("Score                     1560")
  sight.expect_legible(cells(player))
  above_hand
}

test "in 16 colors, the words can be read, and the yo-yo shows on its way to the hand"
    with scenarios {
  scenarios.run(main.main, autostart: false, () => {
    (full, shown) = (drop_to_hand(in_full_color), drop_to_hand(in_16_colors))
    yoyo_and_hand = sight.yoyo_inks + [:skin]
    marks = sight.marks_of(shown, full, color => sight.is_one_of(color, yoyo_and_hand))
    expect marks.size >= 25 and marks.all(mark => mark.color != mark.sky)
  })
}

test "in 16 colors, all that matters shows through dusk, up to the bedtime card" with scenarios {
  set_time_limit(120s)
  scenarios.run(main.main, autostart: false, () => {
    options = "--sky 6 --night 7 --cloud 15"
    (full, player) = (open_game("{in_full_color} {options}"), open_game("{in_16_colors} {options}"))
    full.type_text("\r")
    player.type_text("\r")
    wait(tick / 2)
    wanted = sight.yoyo_inks + sight.cloud_inks + sight.bird_inks
    for _ in 0..15 {
      marks = sight.marks_of(cells(player), cells(full), color => sight.is_one_of(color, wanted))
      expect marks.size >= 80 and marks.all(mark => mark.color != mark.sky)
      wait(5s)
      sight.expect_legible(cells(player))
    }

    expect screen(player).contains("It's bedtime.")
  })
}

test "in any colors, the hand and face are plain to see as the yo-yo comes down" with scenarios {
  scenarios.run(main.main, autostart: false, () => {
    full = drop_to_hand(in_full_color)
    for shown in [drop_to_hand(in_16_colors), drop_to_hand(in_256_colors), full] {
      skin = sight.marks_of(shown, full, color => sight.is_one_of(color, [:skin]))
      expect skin.size == 13 and skin.all(mark => mark.is_plain_to_see())
    }
  })
}

fn expect_same_but_colorless(player: HostProcess, full: HostProcess) {
  expect screen(player) == screen(full)
  for line in cells(player) {
    expect line.all(cell => cell.style.color is :usual and cell.style.background is :usual)
  }
}

test "with NO_COLOR, the instructions and the report have the same characters, and no color"
    with scenarios {
  scenarios.run(main.main, autostart: false, () => {
    options = "{in_full_color} --sky 3 --cloud 15"
    (full, player) = (open_game(options), open_game("NO_COLOR=1 {options}"))
    expect_same_but_colorless(player, full)
    for process in [full, player] { expect land(process, "0.2↓ 2.2↓").contains("Caught") }
    expect_same_but_colorless(player, full)
  })
}
