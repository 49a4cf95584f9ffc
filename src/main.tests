// These tests run the real main on a simulated machine.
import server/scenarios { CommandResult, read_file, run_command }

const flag = "Flag:\nRG\nBY\n"
const plains = "r:\nRR\nRR\no:\nOO\nOO\ny:\nYY\nYY\ng:\nGG\nGG\nb:\nBB\nBB"

fn with_tool(scene: fn()) {
  files: [(Str, [u8])] = [
    ("flag", flag),
    ("plains", plains),
    ("typo", "Flag:\nRG\nBX\n"),
    ("old", "kept"),
  ]
  scenarios.run(main, autostart: false, files: files, scene)
}

fn refusal(exit_code: u8, message: Str) -> CommandResult {
  CommandResult { exit_code, stderr: "windowcards: {message}\n" }
}

test "it saves the pages, and lists the same answer" with scenarios {
  with_tool(() => {
    run = run_command("flag --cards 2 --out pages")
    expect run.exit_code == 0 and run.stderr == ""
    ["1", "Flag", "easy", top, "on", bottom, "unique"] =
      run.stdout.lines()[1].words().list() else panic("wrong summary")
    pages = read_file("pages") else ""
    expect pages.contains("{top}</figcaption></figure> on ")
    expect pages.contains("{bottom}</figcaption></figure> = ")
  })
}

test "a run that fails says why, and changes no file" with scenarios {
  with_tool(() => {
    expect run_command("plains -c 2 -o old")
      == refusal(1, "no deck was found; try more --cards, or more --effort")
    expect run_command("typo -c 2 -o old")
      == refusal(2, "line 3: a cell is one of R O Y G B P K, or a period for white")
    expect run_command("gone -c 2 -o old") == refusal(2, "\"gone\": no such file or folder")
    expect run_command("flag -c 2 -o ./flag") == refusal(2, "--out would overwrite the pictures")
    expect run_command("flag -c 1 -o old").exit_code == 2
    expect run_command("flag -c 27 -o old").exit_code == 2
    expect run_command("flag -c 2 -o gone/pages").exit_code == 3
    expect read_file("old") == "kept" and read_file("flag") == flag
  })
}
