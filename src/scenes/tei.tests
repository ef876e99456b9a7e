// Transcriptions that are gathered with --tei.
import server/scenarios { CommandResult, read_file, remove_file, run_command, write_file }
import ./helpers { contents, replace_all, retype_row, rows, with_files }

const transcription = """
  <?xml version="1.0" encoding="UTF-8"?>
  <TEI xmlns="http://www.tei-c.org/ns/1.0">
    <teiHeader><fileDesc><titleStmt><title>Haraldr konungr</title></titleStmt></fileDesc></teiHeader>
    <text><body>
      <p><pb n="1r"/><lb n="1"/><persName ref="#haraldr">Haraldr</persName> <name type="konungr">k<ex>onung</ex>r</name> fór
        <lb n="2"/>heim &amp; mælti við Eirík. Þá kom kon-
        <lb n="3" break="no"/>ungr til þings ok <hi rend="init">K</hi>onungr sat. <!-- konungr? --> En kon
        <lb n="4" break="no"/>ungr mælti, ok konungr gekk.</p>
    </body></text>
  </TEI>

  """

const choices = """
  <TEI><text><p>Þá kom <choice><abbr>kgr</abbr><expan>k<ex>onun</ex>gr</expan></choice> heim,
  ok <choice><orig>konungr</orig><reg>konungur</reg></choice> sat.<note>So <hi>konungr</hi> in A<note>konungr</note>, konungr in B.</note>
  En kon<del>n</del>ungr mælti, ok k<am>.</am><ex>onung</ex>r <del>ge<lb break="no"/>kk</del> fór, ok <sic>konungr</sic> reið,
  ok <abbr>kgr</abbr> ok <choice><sic>konugr</sic><corr>konungr</corr></choice>.</p></text></TEI>

  """

const breaks = """
  <TEI><text><lg><l>Haraldr<lb/>konungr</l><l>konungr<lb n="2"></lb>fór</l></lg>
  <p><w>ok</w><w>konungr</w> kon<lb n="3"/>ungr kon-
  <lb n="4"/>ungr kon<pc>-</pc>
    <pb n="2r"/>
    <lb n="1>2" break='no'/> ungr kon<!-- <p> -->ungr</p></text></TEI>

  """

const references = """
  <?xml version="1.0"?>
  <!DOCTYPE TEI [ <!ELEMENT TEI ANY> ]>
  <TEI><text><p>&#254;ing &amp; &#xDE;ing &lt;þing&gt; al&#xfe;ing <![CDATA[ þing <p> ]]> <?pi þing?></p></text></TEI>

  """

fn with_transcription(text: Str, scene: fn()) {
  with_files([("c/a.xml", text), ("c/about.txt", "konungr þing & <þing\n")], scene)
}

fn gathered(count: Str, sheet_name: Str = "s") -> CommandResult {
  CommandResult { stdout: "Gathered {count} from 1 text into {sheet_name}.\n" }
}

test "--tei finds abbreviated and divided words, and nothing in the markup" with scenarios {
  with_transcription(transcription, () => {
    remove_file("c/about.txt")
    expect run_command("gather c konungr -o plain") == gathered("4 occurrences", "plain")
    expect run_command("gather c konungr --tei -o s") == gathered("5 occurrences")
    expect run_command("apply c s") == CommandResult { stdout: "No text was changed.\n" }
    expect run_command("gather c konungr --tei -c 1 -o short").exit_code == 0
    expect rows("short") == [
      "a.xml:5 Haraldr ▸konungr◂ fór",
      "a.xml:6 kom ▸konungr◂ til",
      "a.xml:7 ok ▸Konungr◂ sat",
      "a.xml:7 En ▸konungr◂ mælti",
      "a.xml:8 ok ▸konungr◂ gekk",
    ]
  })
}

test "--tei reads choices, breaks and references" with scenarios {
  (text, wanted, count) =
    each((choices, "konungr kgr konugr", 6), (breaks, "konungr", 5), (references, "þing amp lt", 3))

  with_transcription(text, () => {
    expect run_command("gather c {wanted} --tei -o s") == gathered("{count} occurrences")
  })
}

test "a flawed transcription is skipped, with its name and line" with scenarios {
  with_transcription("<TEI><text><p>Haraldr konungr</p></text></TEI>\n", () => {
    write_file("c/crossed.xml", "<TEI><text>\n<p><hi>konungr</p></hi>\n</text></TEI>\n")
    write_file(
      "c/entity.xml",
      """
        <!DOCTYPE TEI [<!ENTITY eth "&#240;">]>
        <TEI><text><p>konungr ba&eth;</p></text></TEI>
        """,
    )
    write_file("c/latin.xml", concat(["<p>konungr\n\n", [0xfe], "</p>\n"]))
    write_file("c/scan", concat(["konungr ", [0xff]]))
    expect run_command("gather c konungr --tei -o s") == CommandResult {
      ..gathered("1 occurrence"),
      exit_code: 1,
      stderr: """
        concord: skipped crossed.xml:2: expected </hi>, but found </p>
        concord: skipped entity.xml:2: &eth; can't be shown
        concord: skipped latin.xml:3: it isn't UTF-8 text

        """,
    }
  })
}

test "--tei is refused with --marker" with scenarios {
  with_transcription(transcription, () => {
    refused = run_command("gather c konungr --tei --marker '|' -o s")
    expect refused.exit_code == 2 and refused.stdout == "" and refused.stderr.contains("--marker")
    expect read_file("s") is none
  })
}

test "a sheet remembers --tei, and its edits go around the markup" with scenarios {
  original = each("", "\u{feff}") + transcription.replace("\n", each("\n", "\r\n"))
  with_transcription(original, () => {
    expect run_command("gather c konungr --tei -o s").exit_code == 0
    replace_all("s", "onungr", "onungur")
    replace_all("s", "til þings", "& > þings")
    for _ in 0..2 {
      expect run_command("apply c s").exit_code == 0
      expect contents("c/a.xml")
        == original
          .replace("onung</ex>", "onungu</ex>")
          .replace(">ungr", ">ungur")
          .replace(">onungr", ">onungur")
          .replace("ok konungr", "ok konungur")
          .replace("til", "&amp; &gt;")
    }
  })
}

test "a conflicts sheet remembers --tei too" with scenarios {
  with_transcription("<p>Haraldr<lb/>konungr ok k<ex>onung</ex>r</p>", () => {
    expect run_command("gather c konungr --tei -c 1 -o s").exit_code == 0
    retype_row("s", 1, "Haraldrkonungr ok")
    retype_row("s", 2, "ok konungur")
    expect run_command("apply c s --conflicts k").exit_code == 1
    expect contents("c/a.xml") == "<p>Haraldr<lb/>konungr ok k<ex>onungu</ex>r</p>"
    expect contents("k").contains("wouldn't read as it was typed.\n# Without your edit: Haraldr¦")

    replace_all("k", "Haraldrkonungr", "Haraldr & konungr")
    expect run_command("apply c k").exit_code == 0
    expect contents("c/a.xml") == "<p>Haraldr &amp; <lb/>konungr ok k<ex>onungu</ex>r</p>"
  })
}

test "the rows of a transcription that has become flawed come back" with scenarios {
  with_transcription("<p>konungr</p>", () => {
    write_file("c/b.xml", "<p>konungr</p>")
    expect run_command("gather c konungr --tei -o s").exit_code == 0
    replace_all("s", "ungr", "ungur")
    flawed = each("<p>konungr", "<!DOCTYPE p><p>konungr &eth;</p>", "")
    write_file("c/a.xml", flawed)
    expect run_command("apply c s --conflicts k").exit_code == 1
    expect (contents("c/a.xml"), contents("c/b.xml")) == (flawed, "<p>konungur</p>")
    expect contents("k").contains("The file is now ill-formed")

    write_file("c/a.xml", "<p><w>konungr</w></p>")
    expect run_command("apply c k").exit_code == 0
    expect contents("c/a.xml") == "<p><w>konungur</w></p>"
  })
}
