// An apply of several sheets at once.
import server/scenarios { CommandResult, remove_file, run_command, write_file }
import ./helpers { contents, replace_all, replace_in_row, respelled, retype_row, rows, with_files }

const four_sagas: List<(Str, Str)> = [
  ("c/egla.txt", "Þá kom Haraldr kon<lb n=\"2\"/>ungr heim ok sat þar um vetrinn.\n"),
  ("c/gisla.txt", "Gísli fór vestr ok bjó þar.\n"),
  ("c/njala.txt", "Hann reið til þings ok fann þar Gunnar.\nUm várit mælti konungr við hann.\n"),
  ("c/orkn.txt", "Þar sat konungr lengi.\n"),
]

fn expect_four_sagas(wanted: fn(Str) -> Text) {
  for (name, text) in four_sagas { expect contents(name) == wanted(text) }
}

fn modernized(text: Str) -> Text { respelled(text).replace(" ok ", " og ") }

// Gives "first", which respells konungr, and "second", which respells ok.
fn with_two_sheets(scene: fn()) {
  with_files([], () => {
    for (name, text) in four_sagas { write_file(name, text) }
    expect run_command("gather c konungr -o first").exit_code == 0
    expect run_command("gather c ok -c 3 -o second").exit_code == 0
    replace_all("first", "ungr", "ungur")
    replace_all("second", "▸ok◂", "▸og◂")
    scene()
  })
}

fn in_either_order(one: Str, other: Str) -> Text { each("{one} {other}", "{other} {one}") }

fn expect_refusal(sheets: Str, wanted: [Str]) {
  result = run_command("apply c {sheets}")
  expect (result.exit_code, result.stdout) == (2, "")
  for part in wanted { expect result.stderr.contains(part) }
}

test "several sheets make one commit, in any order" with scenarios {
  with_two_sheets(() => {
    edits = """
      egla.txt:1: [konungr] → [konungur]
      egla.txt:1: [ok] → [og]
      gisla.txt:1: [ok] → [og]
      njala.txt:1: [ok] → [og]
      njala.txt:2: [konungr] → [konungur]
      orkn.txt:1: [konungr] → [konungur]
      """

    command = "apply c {in_either_order("first", "second")}"
    expect run_command("{command} --dry-run")
      == CommandResult { stdout: "{edits}\nWould make 6 edits in 4 texts.\n" }
    expect_four_sagas(text => copy text)
    expect run_command(command)
      == CommandResult { stdout: "{edits}\nMade 6 edits in 4 texts, as commit 1.\n" }
    expect run_command(command) == CommandResult { stdout: "No text was changed.\n" }
    expect_four_sagas(modernized)
    expect run_command("undo c 1") == CommandResult { stdout: "Undid commit 1.\n" }
    expect_four_sagas(text => copy text)
  })
}

test "the order of the sheets doesn't decide which of two like words goes" with scenarios {
  with_files([("c/a", "þá ok <lb/>ok fór")], () => {
    expect run_command("gather c þá -c 1 -o s").exit_code == 0
    expect run_command("gather c fór -c 3 -o t").exit_code == 0
    retype_row("s", 1, "þá")
    retype_row("t", 1, "þá ok fór")
    made = ["s", "t", "s t", "t s"].map(sheets => {
      write_file("c/a", "þá ok <lb/>ok fór")
      expect run_command("apply c {sheets}").exit_code == 0
      contents("c/a")
    })

    expect made[..2] == ["þá <lb/>ok fór", "þá ok <lb/>fór"]
    expect made[2] == made[3] and made[..2].has(made[2])
  })
}

test "the rows of several sheets come back in one" with scenarios {
  with_two_sheets(() => {
    replace_in_row("first", 3, "lengi", "<lb/>lengi")
    replace_in_row("second", 2, "bjó", "<lb/>bjó")
    expect run_command("apply c {in_either_order("first", "second")} --conflicts back")
      == CommandResult {
        exit_code: 1,
        stdout: """
          egla.txt:1: [konungr] → [konungur]
          egla.txt:1: [ok] → [og]
          njala.txt:1: [ok] → [og]
          njala.txt:2: [konungr] → [konungur]
          Made 4 edits in 2 texts, as commit 1. 2 rows came back in back.

          """,
      }

    replace_all("back", "<lb/>", "")
    expect run_command("apply c back").exit_code == 0
    expect_four_sagas(modernized)
  })
}

test "sheets make a shared edit once, and neither wins a contradiction" with scenarios {
  with_two_sheets(() => {
    replace_in_row("first", 1, " ok ", " en ")
    replace_in_row("second", 1, "ungr", "ungur")
    replace_in_row("second", 3, "Gunnar", "Gunnarr")
    replace_in_row("first", 2, "Gunnar", "Gunnarr")
    expect run_command("apply c {in_either_order("first", "second")} --conflicts back").exit_code
      == 1
    expect rows("back") == [
      "egla.txt:1 Þá kom Haraldr konungur heim en sat þar um",
      "egla.txt:1 Haraldr konungur heim og sat þar um",
    ]

    expect contents("c/egla.txt") == four_sagas[0].1

    // A conflicts sheet goes with any other that was made from the same texts.
    retype_row("back", 1, none)
    expect run_command("gather c vetrinn -o third").exit_code == 0
    replace_all("third", "vetrinn", "veturinn")
    expect run_command("apply c back third").exit_code == 0
    expect_four_sagas(text => modernized(text).replace("nnar", "nnarr").replace("vetr", "vetur"))
  })
}

test "a sheet that would be refused alone is named, and no edit is made" with scenarios {
  with_two_sheets(() => {
    record = "c/.concord/sheets/{contents("second")[3..15]}"
    match each("torn", "missing", "not text", "forgotten", "damaged", "private") {
      "torn" => replace_all("second", "Gunnar │ 3", "Gunnar ")
      "missing" => remove_file("second")
      "not text" => write_file("second", concat(["#", [0xff]]))
      "forgotten" => remove_file(record)
      "damaged" => write_file(record, "")
      else => scenarios.main_host().edit_disk(disk => disk.denied = [record])
    }

    expect_refusal(in_either_order("first", "second"), ["second"])
    expect_four_sagas(text => copy text)
  })
}

test "sheets that hide different things are both named" with scenarios {
  with_two_sheets(() => {
    write_file("c/a.xml", "<p>Gunnar</p>")
    (option, reason) = each(("--marker '|'", "different markers"), ("--tei", "--tei"))
    expect run_command("gather c Gunnar {option} -o þriðja").exit_code == 0
    expect_refusal(in_either_order("first", "þriðja"), ["first", "þriðja", reason])
    expect_four_sagas(text => copy text)
  })
}

test "sheets from different versions of a text are both named, with the text" with scenarios {
  with_two_sheets(() => {
    replace_all("c/gisla.txt", "bjó", "<lb/>bjó")
    expect run_command("gather c vestr -o third").exit_code == 0
    expect_refusal("first {in_either_order("second", "third")}", ["second", "third", "gisla.txt"])
    expect run_command("apply c first third").exit_code == 0
  })
}

test "apply needs a sheet" with scenarios {
  with_two_sheets(() => expect_refusal("", ["CORPUS SHEET..."]))
}
