// These tests run the real main on a simulated machine.
import server/scenarios { CommandResult, read_file, remove_file, run_command, write_file }
import ./scenes/helpers {
  contents, replace_all, replace_in_row, respelled, retype_row, rows, with_files,
}

const transcription = """
  <?xml version="1.0" encoding="UTF-8"?>
  <TEI xmlns="http://www.tei-c.org/ns/1.0">
    <teiHeader><fileDesc><titleStmt><title>Haraldr konungr</title></titleStmt></fileDesc></teiHeader>
    <text><body>
      <p><pb n="1r"/><lb n="1"/><persName ref="#haraldr">Haraldr</persName> <name type="konungr">k<ex>onung</ex>r</name> fór
        <lb n="2"/>heim &amp; mælti við Eirík. Þá kom kon-
        <lb n="3" break="no"/>ungr til þings ok <hi rend="init">K</hi>onungr sat. <!-- konungr? --> En kon
        <lb n="4" break="no"/>ungr mælti, ok konungr gekk.</p>
    </body></text>
  </TEI>

  """

fn with_transcription(text: Str, scene: fn()) {
  with_files([("c/a.xml", text), ("c/about.txt", "konungr þing & <þing\n")], scene)
}

fn gathered(count: Str, sheet_name: Str = "s") -> CommandResult {
  CommandResult { stdout: "Gathered {count} from 1 text into {sheet_name}.\n" }
}

test "--tei finds abbreviated and divided words, and nothing in the markup" with scenarios {
  with_transcription(transcription, () => {
    remove_file("c/about.txt")
    expect run_command("gather c konungr -o plain") == gathered("4 occurrences", "plain")
    expect run_command("gather c konungr --tei -o s") == gathered("5 occurrences")
    expect run_command("apply c s") == CommandResult { stdout: "No text was changed.\n" }
    expect run_command("gather c konungr --tei -c 1 -o short").exit_code == 0
    expect rows("short") == [
      "a.xml:5 Haraldr ▸konungr◂ fór",
      "a.xml:6 kom ▸konungr◂ til",
      "a.xml:7 ok ▸Konungr◂ sat",
      "a.xml:7 En ▸konungr◂ mælti",
      "a.xml:8 ok ▸konungr◂ gekk",
    ]
  })
}

const choices = """
  <TEI><text><p>Þá kom <choice><abbr>kgr</abbr><expan>k<ex>onun</ex>gr</expan></choice> heim,
  ok <choice><orig>konungr</orig><reg>konungur</reg></choice> sat.<note>So <hi>konungr</hi> in A<note>konungr</note>, konungr in B.</note>
  En kon<del>n</del>ungr mælti, ok k<am>.</am><ex>onung</ex>r <del>ge<lb break="no"/>kk</del> fór, ok <sic>konungr</sic> reið,
  ok <abbr>kgr</abbr> ok <choice><sic>konugr</sic><corr>konungr</corr></choice>.</p></text></TEI>

  """

const breaks = """
  <TEI><text><lg><l>Haraldr<lb/>konungr</l><l>konungr<lb n="2"></lb>fór</l></lg>
  <p><w>ok</w><w>konungr</w> kon<lb n="3"/>ungr kon-
  <lb n="4"/>ungr kon<pc>-</pc>
    <pb n="2r"/>
    <lb n="1>2" break='no'/> ungr kon<!-- <p> -->ungr</p></text></TEI>

  """

const references = """
  <?xml version="1.0"?>
  <!DOCTYPE TEI [ <!ELEMENT TEI ANY> ]>
  <TEI><text><p>&#254;ing &amp; &#xDE;ing &lt;þing&gt; al&#xfe;ing <![CDATA[ þing <p> ]]> <?pi þing?></p></text></TEI>

  """

test "--tei reads choices, breaks and references" with scenarios {
  (text, wanted, count) =
    each((choices, "konungr kgr konugr", 6), (breaks, "konungr", 5), (references, "þing amp lt", 3))

  with_transcription(text, () => {
    expect run_command("gather c {wanted} --tei -o s") == gathered("{count} occurrences")
  })
}

test "a flawed transcription is skipped, with its name and line" with scenarios {
  with_transcription("<TEI><text><p>Haraldr konungr</p></text></TEI>\n", () => {
    write_file("c/crossed.xml", "<TEI><text>\n<p><hi>konungr</p></hi>\n</text></TEI>\n")
    write_file(
      "c/entity.xml",
      """
        <!DOCTYPE TEI [<!ENTITY eth "&#240;">]>
        <TEI><text><p>konungr ba&eth;</p></text></TEI>
        """,
    )
    write_file("c/latin.xml", concat(["<p>konungr\n\n", [0xfe], "</p>\n"]))
    write_file("c/scan", concat(["konungr ", [0xff]]))
    expect run_command("gather c konungr --tei -o s") == CommandResult {
      ..gathered("1 occurrence"),
      exit_code: 1,
      stderr: """
        concord: skipped crossed.xml:2: expected </hi>, but found </p>
        concord: skipped entity.xml:2: &eth; can't be shown
        concord: skipped latin.xml:3: it isn't UTF-8 text

        """,
    }
  })
}

test "--tei is refused with --marker" with scenarios {
  with_transcription(transcription, () => {
    refused = run_command("gather c konungr --tei --marker '|' -o s")
    expect refused.exit_code == 2 and refused.stdout == "" and refused.stderr.contains("--marker")
    expect read_file("s") is none
  })
}

test "a sheet remembers --tei, and its edits go around the markup" with scenarios {
  original = each("", "\u{feff}") + transcription.replace("\n", each("\n", "\r\n"))
  with_transcription(original, () => {
    expect run_command("gather c konungr --tei -o s").exit_code == 0
    replace_all("s", "onungr", "onungur")
    replace_all("s", "til þings", "& > þings")
    for _ in 0..2 {
      expect run_command("apply c s").exit_code == 0
      expect contents("c/a.xml")
        == original
          .replace("onung</ex>", "onungu</ex>")
          .replace(">ungr", ">ungur")
          .replace(">onungr", ">onungur")
          .replace("ok konungr", "ok konungur")
          .replace("til", "&amp; &gt;")
    }
  })
}

test "a conflicts sheet remembers --tei too" with scenarios {
  with_transcription("<p>Haraldr<lb/>konungr ok k<ex>onung</ex>r</p>", () => {
    expect run_command("gather c konungr --tei -c 1 -o s").exit_code == 0
    retype_row("s", 1, "Haraldrkonungr ok")
    retype_row("s", 2, "ok konungur")
    expect run_command("apply c s --conflicts k").exit_code == 1
    expect contents("c/a.xml") == "<p>Haraldr<lb/>konungr ok k<ex>onungu</ex>r</p>"
    expect contents("k").contains("wouldn't read as it was typed.\n# Without your edit: Haraldr¦")

    replace_all("k", "Haraldrkonungr", "Haraldr & konungr")
    expect run_command("apply c k").exit_code == 0
    expect contents("c/a.xml") == "<p>Haraldr &amp; <lb/>konungr ok k<ex>onungu</ex>r</p>"
  })
}

test "the rows of a transcription that has become flawed come back" with scenarios {
  with_transcription("<p>konungr</p>", () => {
    write_file("c/b.xml", "<p>konungr</p>")
    expect run_command("gather c konungr --tei -o s").exit_code == 0
    replace_all("s", "ungr", "ungur")
    flawed = each("<p>konungr", "<!DOCTYPE p><p>konungr &eth;</p>", "")
    write_file("c/a.xml", flawed)
    expect run_command("apply c s --conflicts k").exit_code == 1
    expect (contents("c/a.xml"), contents("c/b.xml")) == (flawed, "<p>konungur</p>")
    expect contents("k").contains("The file is now ill-formed")

    write_file("c/a.xml", "<p><w>konungr</w></p>")
    expect run_command("apply c k").exit_code == 0
    expect contents("c/a.xml") == "<p><w>konungur</w></p>"
  })
}

const four_sagas: List<(Str, Str)> = [
  ("c/egla.txt", "Þá kom Haraldr kon<lb n=\"2\"/>ungr heim ok sat þar um vetrinn.\n"),
  ("c/gisla.txt", "Gísli fór vestr ok bjó þar.\n"),
  ("c/njala.txt", "Hann reið til þings ok fann þar Gunnar.\nUm várit mælti konungr við hann.\n"),
  ("c/orkn.txt", "Þar sat konungr lengi.\n"),
]

fn expect_four_sagas(wanted: fn(Str) -> Text) {
  for (name, text) in four_sagas { expect contents(name) == wanted(text) }
}

fn modernized(text: Str) -> Text { respelled(text).replace(" ok ", " og ") }

// Gives "first", which respells konungr, and "second", which respells ok.
fn with_two_sheets(scene: fn()) {
  with_files([], () => {
    for (name, text) in four_sagas { write_file(name, text) }
    expect run_command("gather c konungr -o first").exit_code == 0
    expect run_command("gather c ok -c 3 -o second").exit_code == 0
    replace_all("first", "ungr", "ungur")
    replace_all("second", "▸ok◂", "▸og◂")
    scene()
  })
}

fn in_either_order(one: Str, other: Str) -> Text { each("{one} {other}", "{other} {one}") }

test "several sheets make one commit, in any order" with scenarios {
  with_two_sheets(() => {
    edits = """
      egla.txt:1: [konungr] → [konungur]
      egla.txt:1: [ok] → [og]
      gisla.txt:1: [ok] → [og]
      njala.txt:1: [ok] → [og]
      njala.txt:2: [konungr] → [konungur]
      orkn.txt:1: [konungr] → [konungur]
      """

    command = "apply c {in_either_order("first", "second")}"
    expect run_command("{command} --dry-run")
      == CommandResult { stdout: "{edits}\nWould make 6 edits in 4 texts.\n" }
    expect_four_sagas(text => copy text)
    expect run_command(command)
      == CommandResult { stdout: "{edits}\nMade 6 edits in 4 texts, as commit 1.\n" }
    expect run_command(command) == CommandResult { stdout: "No text was changed.\n" }
    expect_four_sagas(modernized)
    expect run_command("undo c 1") == CommandResult { stdout: "Undid commit 1.\n" }
    expect_four_sagas(text => copy text)
  })
}

test "the rows of several sheets come back in one" with scenarios {
  with_two_sheets(() => {
    replace_in_row("first", 3, "lengi", "<lb/>lengi")
    replace_in_row("second", 2, "bjó", "<lb/>bjó")
    expect run_command("apply c {in_either_order("first", "second")} --conflicts back")
      == CommandResult {
        exit_code: 1,
        stdout: """
          egla.txt:1: [konungr] → [konungur]
          egla.txt:1: [ok] → [og]
          njala.txt:1: [ok] → [og]
          njala.txt:2: [konungr] → [konungur]
          Made 4 edits in 2 texts, as commit 1. 2 rows came back in back.

          """,
      }

    replace_all("back", "<lb/>", "")
    expect run_command("apply c back").exit_code == 0
    expect_four_sagas(modernized)
  })
}

test "sheets make a shared edit once, and neither wins a contradiction" with scenarios {
  with_two_sheets(() => {
    replace_in_row("first", 1, " ok ", " en ")
    replace_in_row("second", 1, "ungr", "ungur")
    replace_in_row("second", 3, "Gunnar", "Gunnarr")
    replace_in_row("first", 2, "Gunnar", "Gunnarr")
    expect run_command("apply c {in_either_order("first", "second")} --conflicts back").exit_code
      == 1
    expect rows("back") == [
      "egla.txt:1 Þá kom Haraldr konungur heim en sat þar um",
      "egla.txt:1 Haraldr konungur heim og sat þar um",
    ]

    expect contents("c/egla.txt") == four_sagas[0].1

    // A conflicts sheet goes with any other that was made from the same texts.
    retype_row("back", 1, none)
    expect run_command("gather c vetrinn -o third").exit_code == 0
    replace_all("third", "vetrinn", "veturinn")
    expect run_command("apply c back third").exit_code == 0
    expect_four_sagas(text => modernized(text).replace("nnar", "nnarr").replace("vetr", "vetur"))
  })
}

fn expect_refusal(sheets: Str, wanted: [Str]) {
  result = run_command("apply c {sheets}")
  expect (result.exit_code, result.stdout) == (2, "")
  for part in wanted { expect result.stderr.contains(part) }
}

test "a sheet that would be refused alone is named, and no edit is made" with scenarios {
  with_two_sheets(() => {
    record = "c/.concord/sheets/{contents("second")[3..15]}"
    match each("torn", "missing", "not text", "forgotten", "damaged", "private") {
      "torn" => replace_all("second", "Gunnar │ 3", "Gunnar ")
      "missing" => remove_file("second")
      "not text" => write_file("second", concat(["#", [0xff]]))
      "forgotten" => remove_file(record)
      "damaged" => write_file(record, "")
      else => scenarios.main_host().edit_disk(disk => disk.denied = [record])
    }

    expect_refusal(in_either_order("first", "second"), ["second"])
    expect_four_sagas(text => copy text)
  })
}

test "sheets that hide different things are both named" with scenarios {
  with_two_sheets(() => {
    write_file("c/a.xml", "<p>Gunnar</p>")
    (option, reason) = each(("--marker '|'", "different markers"), ("--tei", "--tei"))
    expect run_command("gather c Gunnar {option} -o þriðja").exit_code == 0
    expect_refusal(in_either_order("first", "þriðja"), ["first", "þriðja", reason])
    expect_four_sagas(text => copy text)
  })
}

test "sheets from different versions of a text are both named, with the text" with scenarios {
  with_two_sheets(() => {
    replace_all("c/gisla.txt", "bjó", "<lb/>bjó")
    expect run_command("gather c vestr -o third").exit_code == 0
    expect_refusal("first {in_either_order("second", "third")}", ["second", "third", "gisla.txt"])
    expect run_command("apply c first third").exit_code == 0
  })
}

test "apply needs a sheet" with scenarios {
  with_two_sheets(() => expect_refusal("", ["CORPUS SHEET..."]))
}

test "the order of the sheets doesn't decide which of two like words goes" with scenarios {
  with_files([("c/a", "þá ok <lb/>ok fór")], () => {
    expect run_command("gather c þá -c 1 -o s").exit_code == 0
    expect run_command("gather c fór -c 3 -o t").exit_code == 0
    retype_row("s", 1, "þá")
    retype_row("t", 1, "þá ok fór")
    made = ["s", "t", "s t", "t s"].map(sheets => {
      write_file("c/a", "þá ok <lb/>ok fór")
      expect run_command("apply c {sheets}").exit_code == 0
      contents("c/a")
    })

    expect made[..2] == ["þá <lb/>ok fór", "þá ok <lb/>fór"]
    expect made[2] == made[3] and made[..2].has(made[2])
  })
}

// Gathers konungr from one text into "sheet".
fn with_king(text: Str, scene: fn()) {
  with_files([("c/a", text)], () => {
    expect run_command("gather c konungr -o sheet").exit_code == 0
    scene()
  })
}

test "a doubled word that two rows correct goes once, whatever they add near it" with scenarios {
  with_king("Þá kom konungr ok tók við við því, en konungr reið heim.", () => {
    replace_all("sheet", "við við", "við")
    replace_in_row("sheet", 1, "ok tók", "ok þá tók")
    replace_in_row("sheet", 2, "því", "því fé")
    for number in 1..=2 {
      write_file("without{number}", contents("sheet"))
      retype_row("without{number}", number, none)
    }

    result = run_command("apply c {each("sheet", "without1 without2")}")
    expect contents("c/a") == "Þá kom konungr ok þá tók við því fé, en konungr reið heim."
    expect result == CommandResult {
      stdout: """
        a:1: [] → [þá ]
        a:1: [við ] → []
        a:1: [] → [ fé]
        Made 3 edits in 1 text, as commit 1.

        """,
    }
  })
}

test "a word that two rows double isn't trebled because they drop others" with scenarios {
  text = "Þá kom konungr ok tók við því, en konungr reið heim."
  with_king(text, () => {
    replace_all("sheet", "við", "við við")
    replace_in_row("sheet", 1, "ok tók", "tók")
    replace_in_row("sheet", 2, " því", "")
    result = run_command("apply c sheet --conflicts again")
    expect contents("c/a") == text
    expect result.exit_code == 1 and rows("again").size == 2
  })
}

test "an edit to a word isn't given to the one that another row adds beside it" with scenarios {
  text = "Þá kom konungr Haraldr heim, en konungr sat."
  with_king(text, () => {
    replace_in_row("sheet", 1, "▸konungr◂ Haraldr", each("Haraldr hárfagri", "Haraldr konungr"))
    replace_in_row("sheet", 2, "Haraldr", each("[Haraldr]", "Haraldr gráfeldr", "vár Haraldr"))
    result = run_command("apply c sheet --conflicts again")
    expect contents("c/a") == text
    expect result
      == CommandResult { exit_code: 1, stdout: "No text was changed. 2 rows came back in again.\n" }
  })
}

test "a word keeps its markup when a row drops one beside it and adds another" with scenarios {
  with_transcription("<p>Þá kom konungr <persName>Sigur&#240;r</persName> heim.</p>", () => {
    expect run_command("gather c konungr --tei -o s").exit_code == 0
    retype_row("s", 1, "Þá kom Sigurðr slembir heim")
    result = run_command("apply c s")
    expect contents("c/a.xml") == "<p>Þá kom <persName>Sigur&#240;r</persName> slembir heim.</p>"
    expect result.stdout.starts_with("a.xml:1: [konungr ] → []\na.xml:1: [] → [slembir ]\nMade 2 ")
  })
}

test "a word keeps its marker when a row drops one beside it and adds another" with scenarios {
  with_king("Þá kom konungr Har<lb/>aldr heim.", () => {
    retype_row("sheet", 1, "Þá kom Haraldr hárfagri heim")
    result = run_command("apply c sheet")
    expect contents("c/a") == "Þá kom Har<lb/>aldr hárfagri heim."
    expect result.stdout.starts_with("a:1: [konungr ] → []\na:1: [] → [hárfagri ]\nMade 2 ")
  })
}
