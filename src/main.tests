// These tests run the real main, and its saving, on a simulated machine.
import system { FakeDisk }
import server/scenarios { CommandResult, main_host, read_file, run_command }
import ./card { Card }
import ./grid { Grid }
import ./model { plains }
import ./paint { Paint }

const flag = "Flag:\nRG\nBY\n"
const typo = "Flag:\nRG\nBX\n"
const expert_dot = "Dot: expert\nRG\nBY\n"  // Four cells can't show five cards.
const boat = ".KR.\n.KRR\nOOOO\nBOOB\n"
const tree = ".GG.\nGGGG\n.KK.\n.KK.\n"
const purple_tree = ".GG.\nGGGG\n.PP.\n.PP.\n"

const split_rows = "a name can't begin with #, and a comment between two rows can't contain a colon; remove the # to begin a picture, or else remove the comment's colons"

fn with_tool(scene: fn()) { scenarios.run(main, autostart: false, scene) }

// Runs the tool on a disk that has this text in `pictures`, and an old file in `pages`. It checks
// that the pictures are never changed, and that the old file is replaced just by a save there.
fn run_on(
  text: Str,
  cards: Str,
  options: Str = "",
  source: Str = "pictures",
  out: Str = "pages",
) -> CommandResult {
  scenarios.write_file("pictures", text)
  scenarios.write_file("pages", "kept")
  run = run_command("{source} --cards {cards} --out {out} {options}")
  expect read_file("pictures") == text
  expect (saved_pages() != "kept") == (run.exit_code == 0 and out == "pages")
  run
}

fn saved_pages() -> Text { read_file("pages") else panic("no pages") }

fn saved_code() -> Text { sheets.code_in(saved_pages()) }

fn refusal(exit_code: u8, message: Str) -> CommandResult {
  CommandResult { exit_code, stderr: "windowcards: {message}\n" }
}

// Each change is a letter, its usual ink and its new one. The pages have to be the usual ones, but
// for those inks, and the list has to be the usual one, which is returned.
fn list_with_inks(text: Str, cards: Str, changes: [(Str, Str, Str)]) -> Text {
  usual = run_on(text, cards)
  var pages = saved_pages(), options = ""
  for (letter, usual_ink, ink) in changes {
    expect pages.contains(usual_ink)
    pages = pages.replace(usual_ink, ink.lower_ascii())
    options.add(" --ink {letter}={ink}")
  }

  expect run_on(text, cards, options) == usual and saved_pages() == pages
  usual.stdout
}

// These pages are long enough to take several writes.
fn large_puzzle() -> Puzzle {
  size = Grid { width: 8, height: 8 }
  piece = Card { size, solid: size.rim(), front: Paint {}, back: Paint {} }
  Puzzle.new(size, List.filled(26, piece), [])
}

fn disk_with_old_pages() -> FakeDisk {
  var disk = FakeDisk.new()
  disk.files["pages"] = copy "kept".bytes
  disk
}

// Options

test "it saves the pages, and lists the same answer" with scenarios {
  with_tool(() => {
    run = run_on(flag, "2", out: "new")
    expect run.exit_code == 0 and run.stderr == ""
    ["1", "Flag", "easy", top, "on", bottom, "unique"] =
      run.stdout.lines()[1].words().list() else panic("wrong summary")
    pages = read_file("new") else ""
    expect pages.contains("{top}</figcaption></figure> on ")
    expect pages.contains("{bottom}</figcaption></figure> = ")
  })
}

test "-c and -o are short for --cards and --out" with scenarios {
  with_tool(() => {
    expect run_on(flag, "2") == run_command("pictures -c 2 -o short")
    expect read_file("short") == saved_pages()
  })
}

test "more effort lengthens both parts of the search" with scenarios {
  settings = Settings { cards: 2, seed: 5, passes: 600, changes: 20_000 }
  expect Settings { cards: 2, seed: 5 }.lengthened(2) == settings

  puzzle = designer.design(pictures.parse(flag), settings) else panic("no deck")
  with_tool(() => {
    expect run_on(flag, "2", "--seed 5 --effort 2").exit_code == 0
    longer = saved_pages()
    expect longer == sheets.document(puzzle).into_text()
    expect run_on(flag, "2", "--seed 5").exit_code == 0 and saved_pages() != longer
  })
}

test "a range adds the count to the list, and leaves the pages alone" with scenarios {
  with_tool(() => {
    alone = run_on(flag, "2")
    pages = saved_pages()
    for range in ["2-26", "2-2"] {
      expect run_on(flag, range) == CommandResult { stdout: "{alone.stdout}Cards: 2\n" }
      expect saved_pages() == pages
    }
  })
}

test "a run that fails says why, and changes no file" with scenarios {
  with_tool(() => {
    expect run_on(plains, "2")
      == refusal(1, "no deck was found; try more --cards, or more --effort")
    expect run_on(typo, "2")
      == refusal(2, "line 3: a cell is one of R O Y G B P K, or a period for white")
    expect run_on(flag, "2", source: "gone") == refusal(2, "\"gone\": no such file or folder")
    for cards in ["1", "27", "3-2"] { expect run_on(flag, cards).exit_code == 2 }
  })
}

// Names and comments

test "a demand before an extra colon isn't taken as part of the name" with scenarios {
  message = "a demand here would be part of the name; put it all after the last colon, as in `Duck: expert unique`, or reword the name"
  with_tool(() => {
    expect run_on("Boat: hard: unique\n{boat}\nTree:\n{purple_tree}", "4")
      == refusal(2, "line 1: {message}")
    expect run_on("Boat:\n{boat}\nRoom 2: Tree: Easy unique:\n{purple_tree}", "4")
      == refusal(2, "line 7: {message}")
  })
}

test "a picture isn't lost under a comment with a colon" with scenarios {
  with_tool(() => {
    expect run_on("Boat:\n{boat}\n# Tree: Hard\n{purple_tree}", "4")
      == refusal(2, "line 7: {split_rows}")
    expect run_on("Boat: easy\n{boat}\n# Tree: hard\n{tree}", "4")
      == refusal(2, "line 7: {split_rows}")
  })
}

test "of several comments above a row, the one that ends as a name does is blamed" with scenarios {
  between_rows = "# Source: the park\n# Tree: hard\n# To do: a crane\n"
  under_name = "Tree:\n# Source: the park\n# Oak: easy\n"
  with_tool(() => {
    expect run_on("Boat:\n{boat}\n{between_rows}{purple_tree}", "4")
      == refusal(2, "line 8: {split_rows}")
    expect run_on("Boat:\n{boat}\n{under_name}{purple_tree}", "4") == refusal(
      2,
      "line 9: a name can't begin with #, and a comment above a row can't end as a name does, with a colon and any demand",
    )
  })
}

test "other comments and colons are still accepted" with scenarios {
  commented_boat = "# Source: the harbor gallery\n.KR.\n.KRR\n# the hull\nOOOO\nBOOB\n"
  hat = ".YY.\nYYYY\nOOOO\nK..K\n"
  with_tool(() => {
    run = run_on("Boat:\n{commented_boat}\n# To do: a crane\nRoom 2: Hard hat: easy\n{hat}", "4")
    expect run.exit_code == 0 and run.stdout == """
         picture           grade   answer          mark
      1  Room 2: Hard hat  easy    C7 on D2        unique
      2  Boat              medium  B3 on C2 on D5  unique
      In none of these answers: A

      """
  })
}

// Demands

test "demands that the usual deck meets change neither its list nor its pages" with scenarios {
  wheel = "KRRB\nYGGO\nOGGY\nBRRK\n"
  with_tool(() => {
    run = run_on(
      "Room 2: Boat: easy\n{boat}Tree: unique medium\n{tree}Wheel: hard unique\n{wheel}",
      "4",
    )
    expect run.stdout == """
         picture       grade   answer                mark
      1  Room 2: Boat  easy    A8 on C7              unique
      2  Tree          medium  B1 on D7 on C1        unique
      3  Wheel         hard    B6 on A4 on C3 on D3  one answer, which also works turned

      """

    pages = saved_pages()
    expect run_on("Room 2: Boat:\n{boat}Tree:\n{tree}Wheel:\n{wheel}", "4") == run
    expect saved_pages() == pages
  })
}

test "demands that can't be meant are refused with their line" with scenarios {
  with_tool(() => {
    expect run_on("Boat: tricky\n{boat}", "4") == refusal(
      2,
      "line 1: after the colon, write one of easy, medium, hard or expert, or unique, or a grade and unique",
    )
    expect run_on("Boat: easy\n{boat}\nTree: expert\n{tree}", "2-4") == refusal(
      2,
      "line 7: this grade needs more --cards: 3 for medium, 4 for hard and 5 for expert",
    )
    sinking = "Sinking boat: hard\nBO..\nOOKK\nOORR\nBOR.\n"
    expect run_on("Boat: easy\n{boat}\nTree:\n{tree}\n{sinking}", "6") == refusal(
      2,
      "line 13: this picture shares its stack with an earlier one, which demands another grade",
    )
  })
}

test "a deck that misses a demand isn't written, and what it got is reported" with scenarios {
  set_time_limit(120s)
  with_tool(() => {
    expect run_on(expert_dot, "5") == refusal(
      1,
      "none of the decks that were found meets every demand; the closest has 5 cards, and fails these:\n  Dot: got hard, unique",
    )
  })
}

// Inks

test "purple can be printed in brown" with scenarios {
  with_tool(() => {
    expect list_with_inks("Boat:\n{boat}\nTree:\n{purple_tree}", "4", [("P", "#6f3fa8", "#8b5a2b")])
      == """
           picture  grade   answer                mark
        1  Boat     medium  A5 on B3 on D1        unique
        2  Tree     hard    A1 on C8 on B7 on D8  unique

        """
  })
}

test "several inks can be chosen, in either case, and white is one of them" with scenarios {
  bear = "Bear:\nP....P\nPPPPPP\nPKPPKP\nPPOOPP\nPPKKPP\n.PPPP.\n"
  pig = "Pig:\nO....O\nOOOOOO\nOKOOKO\nOORROO\nOORROO\nGO.GOG\n"
  duck = "Duck:\n...YY.\n...YKO\nY..YY.\nYYYYY.\nBYYYBB\nBBBBBB\n"
  changes: [(Str, Str, Str)] = [
    ("P", "#6f3fa8", "#8B5A2B"),
    (".", "#ffffff", "#FFF3d0"),
    ("O", "#f58a1f", "#ff9ec4"),
  ]
  with_tool(() => {
    expect list_with_inks("{bear}\n{pig}\n{duck}", "5", changes) == """
         picture  grade   answer                      mark
      1  Bear     medium  B3 on E5 on D5              unique
      2  Pig      hard    C2 on A8 on D2 on E1        unique
      3  Duck     expert  B7 on A3 on C5 on E1 on D1  unique

      """
  })
}

test "inks don't change the deck that demands and a range give" with scenarios {
  banner = "Flag: hard unique\nKRRRRY\nKRYRRR\nKRRRR.\nK...GG\n"
  train = "Train: easy\nY...BB\nK...B.\nRRRRBB\n.K..K.\n"
  changes: [(Str, Str, Str)] = [("G", "#2fa866", "#006d5b"), ("R", "#d92b2b", "#c2185b")]
  with_tool(() => {
    expect list_with_inks("{banner}\n{train}", "2-6", changes) == """
         picture  grade  answer                mark
      1  Train    easy   A5 on C7              unique
      2  Flag     hard   D5 on C3 on B5 on A1  unique
      Cards: 4

      """
  })
}

test "a letter that's only on the cards takes its ink too" with scenarios {
  with_tool(() => {
    expect list_with_inks("Boat:\n{boat}", "4", [("Y", "#ffde3b", "#b8860b")]) == """
         picture  grade  answer                mark
      1  Boat     hard   C6 on B6 on D6 on A5  unique

      """
  })
}

test "a mistake in --ink is refused before the pictures are read" with scenarios {
  options = each(
    "--ink W=#8b5a2b",
    "--ink P=#8b5a2b --ink O=#ff9ec4 --ink P=#5b3a1a",
    "--ink P=#8b5a2b --ink P=#8b5a2b",
    "--ink P=#8b5",
    "--ink P=brown",
    "--ink",
  )
  with_tool(() => {
    run = run_on("Boat:\n{boat}", "4", options)
    expect run.exit_code == 2 and run.stdout == "" and run.stderr.contains("--ink")
    expect run_on("Boat:\n{boat}", "4", options, source: "gone") == run
  })
}

test "a shared ink is only refused if it spoils a challenge" with scenarios {
  text = "Boat:\n{boat}\nTree:\n{purple_tree}"
  with_tool(() => {
    expect run_on(text, "4", "--ink P=#222222") == refusal(
      2,
      "--ink gives one ink to `P` and `K`, so other stacks may show these pictures; give each letter its own:\n  Tree",
    )
    expect list_with_inks(text, "4", [("P", "#6f3fa8", "#d92b2b")]).count("unique") == 2
  })
}

// In these inks, B8 on A2 shows Three as well.
test "a shared ink may make a challenge with several answers easier than its grade" with scenarios {
  set_time_limit(120s)
  text = "One:\nKR\nGR\n\nTwo:\nRK\nGK\n\nThree:\nRG\nGK\n\nFour:\nGG\nGG\n"
  with_tool(() => {
    expect run_on(text, "5", "--ink G=#d92b2b") == CommandResult {
      stdout: """
           picture  grade   answer          mark
        1  One      easy    B6 on E3        several answers
        2  Two      easy    C5 on B8        unique
        3  Three    medium  D8 on A2 on C3  several answers
        4  Four     medium  D4 on B4 on A6  several answers

        """,
    }

    expect saved_code() == "KKSSRN"
  })
}

test "hidden squares can be told apart in an ink as gray as the shading" with scenarios {
  with_tool(() => {
    _ = list_with_inks("Boat:\n{boat}\nTree:\n{purple_tree}", "4", [("P", "#6f3fa8", "#aaaaaa")])
    pages = saved_pages()
    expect pages.count("<circle") == pages.count("fill-opacity") > 0
  })
}

// Codes and reprints

test "two decks with the same list have different codes" with scenarios {
  list = """
       picture  grade  answer                mark
    1  Boat     easy   D2 on A4              unique
    2  Tree     hard   C2 on B3 on A8 on D5  unique

    """
  with_tool(() => {
    var codes = List<Text>()
    for words in ["", "unique"] {
      expect run_on("Boat: easy\n{boat}\nTree: {words}\n{purple_tree}", "4")
        == CommandResult { stdout: list }
      codes.push(saved_code())
    }

    expect codes[0] != codes[1]
  })
}

// Staff reprint lost cards, so these lists and codes have to be the same in every release.
test "a seed and an effort give the deck that they always have" with scenarios {
  set_time_limit(120s)
  text =
    "Boat:\n{boat}\nSinking: medium\nBO..\nOOKK\nOORR\nBOR.\n\nReturning:\n.RK.\nRRK.\nOOOO\nBOOB\n"
  with_tool(() => {
    expect run_on(text, "5", "--seed 7 --effort 2") == CommandResult {
      stdout: """
           picture    grade   answer                      mark
        1  Boat       medium  D4 on A8 on C6              unique
        2  Sinking    medium  D1 on A5 on C7              unique
        3  Returning  expert  A3 on E5 on B1 on D7 on C4  unique

        """,
    }

    expect saved_code() == "J877EF"
  })
}

test "a byte-order mark, CR LF and spaced rows give the deck that they always have" with scenarios {
  old_flag = "Old flag :\r\n  KRRRY\r\n\r\n  KRYRR\r\n\r\n  K..GG\r\n"
  train = "Train:\r\n  Y..BB\r\n  RRRBB\r\n  .K.K."
  with_tool(() => {
    expect run_on("\u{feff}{old_flag}\r\n{train}", "3", "--seed 2") == CommandResult {
      stdout: """
           picture   grade   answer          mark
        1  Old flag  easy    B3 on A5        unique
        2  Train     medium  C3 on B7 on A1  unique

        """,
    }

    expect saved_code() == "XPC3M6"
  })
}

// Saving

test "the pages can't replace the pictures" with scenarios {
  with_tool(() => {
    expect run_on(flag, "2", out: "./pictures") == refusal(2, "--out would overwrite the pictures")
  })
}

// A search would end with 1 for the dot, so 3 shows that none was run.
test "a missing folder is reported before the search, and after any other mistake" with scenarios {
  out = "missing/puzzle.html"
  missing = refusal(3, "can't save the pages: \"{out}\": no such file or folder")
  mistakes: [(Str, Str, Str, Str)] = [
    (typo, "5", "", "pictures"),
    (expert_dot, "5", "", "gone"),
    (expert_dot, "4", "", "pictures"),
    (expert_dot, "27", "", "pictures"),
    (expert_dot, "5", "--ink P=brown", "pictures"),
  ]
  with_tool(() => {
    expect run_on(flag, "2", out: out) == missing
    expect run_on(expert_dot, "5", out: out) == missing
    for (text, cards, options, source) in mistakes {
      run = run_on(text, cards, options, source, out)
      expect run.exit_code == 2 and run == run_on(text, cards, options, source)
    }
  })
}

test "a disk that fills partway is reported, and no challenge is listed" with scenarios {
  with_tool(() => {
    main_host().edit_disk(disk => { disk.free_bytes = 1000 })
    expect run_on(flag, "2") == refusal(3, "can't save the pages: \"pages\": the disk is full")
  })
}

test "a save that runs out of room keeps the old file, and leaves no other"
    with Fs, Disk, FileInfo, FileControl = disk_with_old_pages() {
  size = sheets.document(large_puzzle()).size
  Fs.free_bytes = each(0, 1, size / 2, size - 1)
  expect save_pages("pages", large_puzzle(), Palette {}) fails io.Error { reason: :full, .. }
  expect Fs.files == disk_with_old_pages().files
}

test "whichever step of a save fails, the file is the old one or all of the new"
    with Fs, Disk, FileInfo, FileControl = disk_with_old_pages() {
  pages = sheets.document(large_puzzle())
  save_pages("trial", large_puzzle(), Palette {})
  expect Disk.write_at.calls.size > 1
  step = each(0..Fs.changes_tried)
  if each(false, true) { Fs.failing_changes = [step] } else { Disk.power_loss_after = step }

  var is_saved = true
  save_pages("pages", large_puzzle(), Palette {}) catch _ { is_saved = false }
  Disk.restart(each(0..4))
  left = io.read("pages")
  expect left == pages or (not is_saved and left == "kept".bytes)
}
