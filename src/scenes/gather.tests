// Which texts gather reads, and the sheet that it makes.
import server/scenarios { CommandResult, read_file, run_command, write_file }
import ./helpers { contents, replace_all, rows, with_files }
import ./two_sagas { egla, njala, with_sagas }

test "gather makes a row for each occurrence" with scenarios {
  with_sagas(() => {
    expect run_command("gather sagas konungr -c 3 -o sheet")
      == CommandResult { stdout: "Gathered 3 occurrences from 2 texts into sheet.\n" }
    expect rows("sheet") == [
      "egla:1 Haraldr ▸konungr◂ ok Eiríkr↵konungr",
      "egla:2 konungr ok Eiríkr↵▸konungr◂ fóru heim",
      "more/njala:1 Þá mælti ▸Konungr◂: far vel",
    ]
  })
}

test "gather's options" with scenarios {
  with_sagas(() => {
    write_file("sagas/eyrbyggja", "Kon[12r]ungs")
    expect run_command("gather sagas 'Kon*' vel -c 0 --match-case --marker '[*]' -o s").exit_code
      == 0
    expect rows("s") == ["eyrbyggja:1 ▸Konungs◂", "more/njala:1 ▸Konungr◂", "more/njala:1 ▸vel◂"]
  })
}

test "a sheet's numbers are those that earlier releases gave it" with scenarios {
  with_files([("sagas/a", "Haraldr kon<lb/>ungr\n")], () => {
    expect run_command("gather sagas konungr -o sheet").exit_code == 0

    // The first number is a hash of the sheet's record, so that has the same bytes too.
    expect contents("sheet").starts_with("#: 274675795713\n")
    expect contents("sheet").ends_with("\n1-0243 │ a:1 │ Haraldr ▸konungr◂ │ 1\n")
    replace_all("sheet", "ungr", "ungur")
    expect run_command("apply sagas sheet").exit_code == 0
    expect contents("sagas/a") == "Haraldr kon<lb/>ungur\n"
  })
}

test "hidden files, sheets and what isn't text are left out" with scenarios {
  with_sagas(() => {
    write_file("sagas/.git/egla", egla)
    write_file("sagas/more/.njala.swp", njala)
    write_file("sagas/scan", concat(["konungr ", [0xff]]))
    expect run_command("gather sagas konungr -o sagas/sheet").exit_code == 0
    expect run_command("gather sagas konungr -o sheet") == CommandResult {
      stdout: "Gathered 3 occurrences from 2 texts into sheet.\n",
      stderr: "concord: skipped scan: it isn't UTF-8 text\n",
    }
  })
}

test "a sheet that has been sorted is left out too" with scenarios {
  with_sagas(() => {
    expect run_command("gather sagas konungr -o sagas/sheet").exit_code == 0
    write_file("sagas/sheet", contents("sagas/sheet").lines().sorted().join("\n"))
    expect run_command("gather sagas konungr -o sheet")
      == CommandResult { stdout: "Gathered 3 occurrences from 2 texts into sheet.\n" }
  })
}

test "no sheet that can be applied is gathered, however its lines were moved" (
  places: [u8; 7],
  has_bom: Bool,
) with scenarios {
  with_sagas(() => {
    expect run_command("gather sagas konungr -o sagas/sheet").exit_code == 0
    lines = (contents("sagas/sheet") + "\n").lines()
    order = List.filled_by(lines.size, at => at).sorted_by(at => places[at])
    moved = order.map(at => lines[at]).join(each("\n", "\r\n"))
    write_file("sagas/sheet", if has_bom { "\u{feff}{moved}" } else { moved })
    expect run_command("apply sagas sagas/sheet").exit_code == 0
    expect run_command("gather sagas konungr -o sheet").exit_code == 0
    expect rows("sheet").size == 3
  })
}

test "gather never overwrites a file" with scenarios {
  with_sagas(() => {
    expect run_command("gather sagas konungr -o sagas/egla").exit_code == 2
    expect contents("sagas/egla") == egla
  })
}

test "gather's other endings" with scenarios {
  with_sagas(() => {
    expect run_command("gather sagas jarl -o sheet").exit_code == 1
    expect run_command("gather sagas 'two words' -o sheet").exit_code == 2
    expect run_command("gather nowhere jarl -o sheet")
      == CommandResult { exit_code: 2, stderr: "concord: \"nowhere\": no such file or folder\n" }
    expect read_file("sheet") is none
  })
}
