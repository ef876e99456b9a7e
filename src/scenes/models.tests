// Generated sheets, compared with plain models.
import server/scenarios { run_command, write_file }
import ./helpers { contents, retype_row, rows, with_files }
import ../model { Saga }

// What a row does to one word.
table Opinion | ending: Str {
  keep        | ""
  one         | "ur"
  other       | "s"
}

// For each word of a text, the row around it: none if it's deleted, and otherwise its opinions of
// the word before, its own word and the word after.
type ModelRows = List<[Opinion; 3]?> where 1 <= it.size <= 12

fn opinion_of(model: ModelRows, row: Int, word: Int) -> Opinion {
  opinions = model[row] else return :keep
  if 0 <= word < model.size and (word - row).abs() <= 1 { opinions[word - row + 1] } else { :keep }
}

fn is_contradicted(model: ModelRows, row: Int) -> Bool {
  any word in 0..model.size {
    any rival in 0..model.size {
      (opinion_of(model, row, word), opinion_of(model, rival, word)) is (:one, :other)
        | (:other, :one)
    }
  }
}

type Sagas = List<Saga> where 1 <= it.size <= 3

fn expect_texts(texts: Sagas, wanted: fn(Saga) -> Text) {
  for index, saga in texts { expect contents("sagas/model/{index}") == wanted(saga) }
}

// Gathers a sheet and edits it, while others change the texts.
fn gather_and_edit(texts: Sagas) {
  for index, saga in texts { write_file("sagas/model/{index}", saga.original()) }
  expect run_command("gather sagas konung -c 3 -o sheet").exit_code == 0
  var number = 0
  for index, saga in texts {
    write_file("sagas/model/{index}", saga.after([]))
    for row in 0..saga.occurrences.size {
      number += 1
      retype_row("sheet", number, saga.typed(row))
    }
  }
}

test "apply matches a model of the spec" (model: ModelRows) with scenarios {
  // Every word has the same spelling, and a marker inside it.
  var before = "", after = "", contradicted = 0
  for word in 0..model.size {
    var ending = ""
    for row in 0..model.size {
      opinion = opinion_of(model, row, word)
      if opinion != :keep and not is_contradicted(model, row) { ending = opinion.ending }
    }

    before += "kon<lb n='{word}'/>ung\r\n"
    after += "kon<lb n='{word}'/>ung{ending}\r\n"
    if is_contradicted(model, word) { contradicted += 1 }
  }

  with_files([("sagas/model", before)], () => {
    expect run_command("gather sagas konung -c 1 -o sheet").exit_code == 0
    for row in 0..model.size {
      var typed = List<Text>()
      for word in max(row - 1, 0)..min(row + 2, model.size) {
        typed.push("konung{opinion_of(model, row, word).ending}")
      }

      retype_row("sheet", row + 1, model[row].map(_ => typed.join("↵")))
    }

    expect run_command("apply sagas sheet --conflicts again").exit_code == u8(min(contradicted, 1))
    expect contents("sagas/model") == after
    if contradicted > 0 { expect rows("again").size == contradicted }
  })
}

test "two rounds of editing match the model, while others change the texts" (
  texts: Sagas,
  choice: u8,
) with scenarios {
  with_files([], () => {
    gather_and_edit(texts)
    returned = texts.sum(saga => saga.returned_rows().size)
    expect run_command("apply sagas sheet --conflicts again").exit_code == min(returned, 1)
    expect_texts(texts, saga => saga.after(saga.accepted_rows()))
    expect run_command("apply sagas sheet").stdout.starts_with("No text was changed.")
    if returned == 0 { return }

    // The scholar keeps one of each text's conflicts, and deletes the others.
    expect rows("again").size == returned
    var number = 0
    for saga in texts {
      for row in saga.returned_rows() {
        number += 1
        if row != saga.chosen_row(choice) { retype_row("again", number, none) }
      }
    }

    expect run_command("apply sagas again").exit_code == 0
    expect_texts(texts, saga => saga.after_choosing(choice))
  })
}

test "rows that are dealt out among sheets match the model, in any order" (
  texts: Sagas,
  deal: [u8; 5],
) with scenarios {
  with_files([], () => {
    gather_and_edit(texts)
    for hand in 0..3 {
      write_file("s{hand}", contents("sheet"))
      for number in 1..=texts.sum(saga => saga.occurrences.size) {
        if deal[number % 5] % 3 != hand { retype_row("s{hand}", number, none) }
      }
    }

    returned = texts.sum(saga => saga.returned_rows().size)
    results = ["s0 s1 s2", "s2 s1 s0", "s1 s2 s0"].map(sheets => {
      for index, saga in texts { write_file("sagas/model/{index}", saga.after([])) }
      result = run_command("apply sagas {sheets} --conflicts again")
      expect result.exit_code == min(returned, 1)
      expect_texts(texts, saga => saga.after(saga.accepted_rows()))
      if returned > 0 { expect rows("again").size == returned }
      copy result.stdout.cut_text("as commit").0
    })

    expect results.all(each => each == results[0])
    expect run_command("apply sagas s0 s1 s2").stdout.starts_with("No text was changed.")
  })
}
