// An apply of one sheet, to texts that are as they were gathered.
import server/scenarios { CommandResult, run_command, write_file }
import ./helpers {
  contents, edit_row, replace_all, replace_in_row, respelled, retype_row, with_files,
}
import ./two_sagas { egla, njala, sagas, with_sheet }

test "a spelling is changed in every text, once in each place" with scenarios {
  with_sheet(() => {
    replace_all("sheet", "ungr", "ungur")
    expect run_command("apply sagas sheet") == CommandResult {
      stdout: """
        egla:1: [konungr] → [konungur]
        egla:2: [konungr] → [konungur]
        more/njala:1: [Konungr] → [Konungur]
        Made 3 edits in 2 texts, as commit 1.

        """,
    }

    expect sagas() == (respelled(egla), respelled(njala))
  })
}

test "applying a sheet twice is the same as applying it once" with scenarios {
  with_sheet(() => {
    replace_all("sheet", "heim", "heim aptr")
    expect run_command("apply sagas sheet").exit_code == 0
    expect run_command("apply sagas sheet") == CommandResult { stdout: "No text was changed.\n" }
    expect sagas() == (egla.replace("heim", "heim aptr"), njala)
  })
}

test "deleting or blanking any of the rows changes nothing" with scenarios {
  with_sheet(() => {
    for number in 1..=3 {
      fate = each("kept", "deleted", "blanked")
      if fate == "deleted" { edit_row("sheet", number, _ => "") }
      if fate == "blanked" {
        edit_row("sheet", number, line => "{line.cut_text("│").0}│ │ │ {number}")
      }
    }

    expect run_command("apply sagas sheet") == CommandResult { stdout: "No text was changed.\n" }
    expect sagas() == (egla, njala)
  })
}

test "a deleted row doesn't hold back an edit to the same words" with scenarios {
  with_sheet(() => {
    replace_all("sheet", "ungr", "ungur")
    edit_row("sheet", 2, _ => "")
    edit_row("sheet", 3, _ => "")
    expect run_command("apply sagas sheet").exit_code == 0
    expect sagas() == (respelled(egla), njala)
  })
}

test "a row that was copied counts as two" with scenarios {
  with_sheet(() => {
    ending = each("ungur", "ungs")
    edit_row("sheet", 3, line => "{respelled(line)}\n{line.replace("ungr", ending)}")
    is_agreed = ending == "ungur"
    expect run_command("apply sagas sheet").exit_code == if is_agreed { 0 } else { 1 }
    expect sagas() == (egla, if is_agreed { respelled(njala) } else { njala })
  })
}

test "the second of two like words is deleted, unless the first has a row to itself"
    with scenarios {
  with_files([("c/a", "ok <lb/>ok fór")], () => {
    (context, typed, wanted) = each((5, "ok fór", "ok <lb/>fór"), (0, "▸◂", " <lb/>ok fór"))
    expect run_command("gather c ok -c {context} -o sheet").exit_code == 0
    retype_row("sheet", 1, typed)
    expect run_command("apply c sheet").exit_code == 0
    expect contents("c/a") == wanted
  })
}

test "a damaged sheet, or one for another corpus, changes nothing" with scenarios {
  with_sheet(() => {
    replace_all("sheet", "ungr", "ungur")
    write_file("other/egla", egla)
    expect run_command("apply other sheet").stderr.contains("wasn't gathered from this corpus")
    replace_in_row("sheet", 3, "far vel", "far\nvel")
    expect run_command("apply sagas sheet") == CommandResult {
      exit_code: 2,
      stderr: "concord: the sheet's line 6 isn't one whole row, or a comment\n",
    }

    expect sagas() == (egla, njala)
  })
}
