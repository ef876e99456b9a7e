// Texts that change while their sheet is out.
import server/scenarios { CommandResult, remove_file, run_command, write_file }
import ./helpers { contents, replace_all, replace_in_row, respelled, rows, with_files }
import ./two_sagas { egla, njala, sagas, with_sheet }

const killing =
  "Um víg. Þat er mælt at þá skal hann gjalda konungi þrjár merkr silfrs at lögum fyrir vígit.\n"

const heirs =
  "Hér hefr upp erfðatal, ok segir hverr arf skal taka eptir föður sinn ok móður sína.\n"

const theft =
  "Um stuld. Þat er mælt at þá skal hann gjalda konungi þrjár merkr silfrs at lögum fyrir þýfit.\n"

fn raised(clause: Str) -> Text { clause.replace("þrjár", "tólf") }

// Gives a sheet that raises the fine for killing, whose row reads just as the one for theft does.
fn with_raised_fine(scene: fn()) {
  with_files([("laws/log", killing + heirs + theft)], () => {
    expect run_command("gather laws konungi -o sheet").exit_code == 0
    replace_in_row("sheet", 1, "þrjár", "tólf")
    scene()
  })
}

test "a text that was edited after gathering keeps that edit" with scenarios {
  with_sheet(() => {
    replace_all("sheet", "ungr", "ungur")
    write_file("sagas/egla", "Kapítuli 1.\n" + egla)
    replace_all("sagas/more/njala", "mælti", "sagði")
    expect run_command("apply sagas sheet --conflicts again").exit_code == 1
    expect sagas() == ("Kapítuli 1.\n" + respelled(egla), njala.replace("mælti", "sagði"))
    expect rows("again") == ["more/njala:1 Þá sagði Konungr: far vel"]
    expect contents("again").contains("# You wrote: Þá mælti Konungur: far vel\n")

    replace_all("again", "ungr", "ungur")
    expect run_command("apply sagas again").exit_code == 0
    expect sagas().1 == respelled(njala).replace("mælti", "sagði")
  })
}

test "a row with no context is known by the seven words around it" with scenarios {
  files: List<(Str, [u8])> = [
    ("c/a", "Þá kom Haraldr konungr til Noregs.\nSíðan fór jarl heim.\n"),
    ("c/b", "Þar sat Óláfr konungr um vetrinn með hirð sína.\n"),
    ("c/d", "Nú ríðr Sveinn konungr heim til Danmerkr ok sezt þar.\n"),
  ]

  with_files(files, () => {
    expect run_command("gather c konungr -c 0 -o sheet").exit_code == 0
    replace_all("sheet", "konungr", "gramr")

    other_king = "Síðan fór jarl heim.\nÞá kom Eiríkr {each("konungr", "gramr")} til Noregs.\n"
    write_file("c/a", other_king)
    write_file("c/b", "Formáli.\nÞar sat Óláfr konungr um vetrinn með drótt sína.\n")
    replace_all("c/d", "Danmerkr", "Jótlands")
    expect run_command("apply c sheet --conflicts again") == CommandResult {
      exit_code: 1,
      stdout: """
        b:2: [konungr] → [gramr]
        Made 1 edit in 1 text, as commit 1. 2 rows came back in again.

        """,
    }

    expect contents("c/a") == other_king
    expect contents("again").count("# This passage has changed since it was gathered.") == 2
  })
}

test "an edit doesn't land in a clause that reads alike" with scenarios {
  with_raised_fine(() => {
    write_file("laws/log", theft + heirs + killing)
    result = run_command("apply laws sheet --conflicts again")
    expect contents("laws/log") == theft + heirs + killing
    expect result
      == CommandResult { exit_code: 1, stdout: "No text was changed. 1 row came back in again.\n" }
    expect rows("again") == ["log:1 at þá skal hann gjalda konungi þrjár merkr silfrs at lögum"]
    expect contents("again").contains("""
      # This passage can't be told from another that reads alike.
      # You wrote: at þá skal hann gjalda konungi tólf merkr silfrs at lögum
      """)
  })
}

test "a second apply doesn't repeat an edit in a clause that reads alike" with scenarios {
  with_raised_fine(() => {
    expect run_command("apply laws sheet").exit_code == 0
    write_file("laws/log", "Formáli.\n" + raised(killing) + heirs + theft)
    expect run_command("apply laws sheet") == CommandResult { stdout: "No text was changed.\n" }

    write_file("laws/log", theft + heirs + raised(killing))
    result = run_command("apply laws sheet")
    expect contents("laws/log") == theft + heirs + raised(killing)
    expect result.exit_code == 1
  })
}

test "a row isn't taken as made because another clause reads as it should" with scenarios {
  with_files([("laws/log", killing + heirs + raised(theft))], () => {
    expect run_command("gather laws konungi -o sheet").exit_code == 0
    replace_in_row("sheet", 1, "þrjár", "tólf")
    write_file("laws/log", raised(theft) + heirs + killing)
    expect run_command("apply laws sheet").exit_code == 0
    expect contents("laws/log") == raised(theft) + heirs + raised(killing)
  })
}

test "a change to markers alone doesn't send back a row that reads like another" with scenarios {
  with_raised_fine(() => {
    write_file("laws/log", killing + "<pb n='2r'/>" + heirs + theft)
    expect run_command("apply laws sheet")
      == CommandResult { stdout: "log:1: [þrjár] → [tólf]\nMade 1 edit in 1 text, as commit 1.\n" }
    expect run_command("apply laws sheet") == CommandResult { stdout: "No text was changed.\n" }
    expect contents("laws/log") == raised(killing) + "<pb n='2r'/>" + heirs + theft
  })
}

test "a row of a conflicts sheet doesn't land in a clause that reads alike" with scenarios {
  with_raised_fine(() => {
    remove_file("laws/log")
    expect run_command("apply laws sheet --conflicts again").exit_code == 1
    write_file("laws/log", theft + heirs + killing)
    expect run_command("apply laws again --conflicts third").exit_code == 1
    expect contents("laws/log") == theft + heirs + killing
    expect contents("third").contains("can't be told from another")
  })
}
