// Rows that drop, add or move words.
import server/scenarios { CommandResult, run_command, write_file }
import ./helpers { contents, replace_all, replace_in_row, retype_row, rows, with_files }

// Gathers konungr from one text into "sheet".
fn with_king(text: Str, scene: fn()) {
  with_files([("c/a", text)], () => {
    expect run_command("gather c konungr -o sheet").exit_code == 0
    scene()
  })
}

test "a doubled word that two rows correct goes once, whatever they add near it" with scenarios {
  with_king("Þá kom konungr ok tók við við því, en konungr reið heim.", () => {
    replace_all("sheet", "við við", "við")
    replace_in_row("sheet", 1, "ok tók", "ok þá tók")
    replace_in_row("sheet", 2, "því", "því fé")
    for number in 1..=2 {
      write_file("without{number}", contents("sheet"))
      retype_row("without{number}", number, none)
    }

    result = run_command("apply c {each("sheet", "without1 without2")}")
    expect contents("c/a") == "Þá kom konungr ok þá tók við því fé, en konungr reið heim."
    expect result == CommandResult {
      stdout: """
        a:1: [] → [þá ]
        a:1: [við ] → []
        a:1: [] → [ fé]
        Made 3 edits in 1 text, as commit 1.

        """,
    }
  })
}

test "a word that two rows double isn't trebled because they drop others" with scenarios {
  text = "Þá kom konungr ok tók við því, en konungr reið heim."
  with_king(text, () => {
    replace_all("sheet", "við", "við við")
    replace_in_row("sheet", 1, "ok tók", "tók")
    replace_in_row("sheet", 2, " því", "")
    result = run_command("apply c sheet --conflicts again")
    expect contents("c/a") == text
    expect result.exit_code == 1 and rows("again").size == 2
  })
}

test "an edit to a word isn't given to the one that another row adds beside it" with scenarios {
  text = "Þá kom konungr Haraldr heim, en konungr sat."
  with_king(text, () => {
    replace_in_row("sheet", 1, "▸konungr◂ Haraldr", each("Haraldr hárfagri", "Haraldr konungr"))
    replace_in_row("sheet", 2, "Haraldr", each("[Haraldr]", "Haraldr gráfeldr", "vár Haraldr"))
    result = run_command("apply c sheet --conflicts again")
    expect contents("c/a") == text
    expect result
      == CommandResult { exit_code: 1, stdout: "No text was changed. 2 rows came back in again.\n" }
  })
}

test "like words side by side are both replaced, if each row replaces its own" with scenarios {
  with_files([("c/a.txt", "Hann tók við við því.\n")], () => {
    expect run_command("gather c við -o s")
      == CommandResult { stdout: "Gathered 2 occurrences from 1 text into s.\n" }
    expect contents("s").starts_with("#: 224063642421\n")
    replace_all("s", "▸við◂", "▸þá◂")
    expect run_command("apply c s --dry-run") == CommandResult {
      stdout: "a.txt:1: [við] → [þá]\na.txt:1: [við] → [þá]\nWould make 2 edits in 1 text.\n",
    }

    expect run_command("apply c s").exit_code == 0
    expect contents("c/a.txt") == "Hann tók þá þá því.\n"
  })
}

test "a word keeps its marker when a row drops one beside it and adds another" with scenarios {
  with_king("Þá kom konungr Har<lb/>aldr heim.", () => {
    retype_row("sheet", 1, "Þá kom Haraldr hárfagri heim")
    result = run_command("apply c sheet")
    expect contents("c/a") == "Þá kom Har<lb/>aldr hárfagri heim."
    expect result.stdout.starts_with("a:1: [konungr ] → []\na:1: [] → [hárfagri ]\nMade 2 ")
  })
}

test "a word keeps its markup when a row drops one beside it and adds another" with scenarios {
  with_files([("c/a.xml", "<p>Þá kom konungr <persName>Sigur&#240;r</persName> heim.</p>")], () => {
    expect run_command("gather c konungr --tei -o s").exit_code == 0
    retype_row("s", 1, "Þá kom Sigurðr slembir heim")
    result = run_command("apply c s")
    expect contents("c/a.xml") == "<p>Þá kom <persName>Sigur&#240;r</persName> slembir heim.</p>"
    expect result.stdout.starts_with("a.xml:1: [konungr ] → []\na.xml:1: [] → [slembir ]\nMade 2 ")
  })
}
