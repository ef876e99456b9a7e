// Rows that come back, and the sheet that they come back in.
import server/scenarios { CommandResult, read_file, remove_file, run_command, write_file }
import ./helpers { contents, edit_row, replace_all, replace_in_row, respelled, retype_row, rows }
import ./two_sagas { egla, njala, sagas, with_edited_sheet, with_sheet }

fn contradict() {
  replace_in_row("sheet", 1, " ok ", " og ")
  replace_in_row("sheet", 2, " ok ", " en ")
  replace_in_row("sheet", 3, "ungr", "ungur")
}

test "contradictions come back as a smaller sheet, to edit again" with scenarios {
  with_sheet(() => {
    contradict()
    result = run_command("apply sagas sheet")
    expect result.exit_code == 1
    expect sagas() == (egla, respelled(njala))

    name = (result.stdout.cut_text("2 rows came back in ").1 else "").trim_suffix(".\n")
    expect rows(name)
      == ["egla:1 Haraldr konungr og Eiríkr↵konungr", "egla:1 konungr en Eiríkr↵konungr fóru heim"]

    expect run_command("apply sagas {name}") == CommandResult {
      exit_code: 1,
      stdout: "No text was changed. 2 rows came back in {name}.\n",
    }

    if each(true, false) { edit_row(name, 2, _ => "") } else { replace_all(name, " en ", " og ") }
    expect run_command("apply sagas {name}").exit_code == 0
    expect sagas() == (egla.replace(" ok ", " og "), respelled(njala))
  })
}

test "applying a sheet again doesn't replace the work on its conflicts" with scenarios {
  with_sheet(() => {
    contradict()
    expect run_command("apply sagas sheet --conflicts again").exit_code == 1
    expect run_command("apply sagas sheet --conflicts again").exit_code == 1
    replace_all("again", " en ", " og ")
    work = contents("again")
    expect run_command("apply sagas sheet --conflicts again").exit_code == 2
    expect contents("again") == work
  })
}

test "nothing is committed if the conflicts can't be saved" with scenarios {
  with_sheet(() => {
    contradict()
    expect run_command("apply sagas sheet --conflicts sheet").exit_code == 2
    expect sagas() == (egla, njala)
  })
}

test "a dry run only reports" with scenarios {
  with_sheet(() => {
    contradict()
    expect run_command("apply sagas sheet --dry-run --conflicts again") == CommandResult {
      exit_code: 1,
      stdout: """
        more/njala:1: [Konungr] → [Konungur]
        Would make 1 edit in 1 text. 2 rows would come back.

        """,
    }

    expect sagas() == (egla, njala)
    expect read_file("again") is none
  })
}

test "the rows of a missing text wait in the conflicts until it's back" with scenarios {
  with_sheet(() => {
    replace_all("sheet", "ungr", "ungur")
    remove_file("sagas/egla")
    expect run_command("apply sagas sheet --conflicts again").exit_code == 1
    expect read_file("sagas/egla") is none
    expect contents("sagas/more/njala") == respelled(njala)

    write_file("sagas/egla", egla)
    expect run_command("apply sagas again").exit_code == 0
    expect sagas() == (respelled(egla), respelled(njala))
  })
}

test "the rows of a text that can't be read come back, and the others are applied" with scenarios {
  with_edited_sheet(() => {
    is_denied = each(true, false)
    if is_denied {
      scenarios.main_host().edit_disk(disk => disk.denied = ["sagas/egla"])
    } else {
      write_file("sagas/egla", concat(["konungr ", [0xff]]))
    }

    expect run_command("apply sagas sheet --conflicts again").exit_code == 1
    expect rows("again").size == 2
    expect contents("again").contains(if is_denied { "You may not" } else { "no longer UTF-8" })
    expect contents("sagas/more/njala") == respelled(njala)
  })
}

test "a row that deletes all of its words still does so after it has come back" with scenarios {
  with_sheet(() => {
    retype_row("sheet", 3, "▸◂")
    remove_file("sagas/more/njala")
    expect run_command("apply sagas sheet --conflicts again").exit_code == 1
    write_file("sagas/more/njala", njala)
    expect run_command("apply sagas again").exit_code == 0
    expect sagas() == (egla, ".\r\n")
  })
}
