// These tests run the real main on a simulated machine.
import server/scenarios { CommandResult, read_file, run_command, write_file }

const egla = "<lb n='1'/>Haraldr kon<lb n='2'/>ungr ok Eiríkr\n<lb n='3'/>konungr fóru heim.\n"
const njala = "Þá mælti Konungr: far vel.\r\n"

fn with_sagas(scene: fn()) {
  files: List<(Str, [u8])> = [("sagas/egla", egla), ("sagas/more/njala", njala)]
  scenarios.run(main, autostart: false, files: files, scene)
}

fn contents(path: Str) -> Text { read_file(path) else panic("{path} is missing") }

// Returns the label and the excerpt of each of a sheet's rows.
fn rows(path: Str) -> List<Text> {
  contents(path).lines().filter_map(line => {
    [_, label, excerpt, _] = line.split_text("│").list() else return none
    "{label.trim()} {excerpt.trim()}"
  })
}

test "gather makes a row for each occurrence" with scenarios {
  with_sagas(() => {
    expect run_command("gather sagas konungr -c 3 -o sheet")
      == CommandResult { stdout: "Gathered 3 occurrences from 2 texts into sheet.\n" }
    expect rows("sheet") == [
      "egla:1 Haraldr ▸konungr◂ ok Eiríkr↵konungr",
      "egla:2 konungr ok Eiríkr↵▸konungr◂ fóru heim",
      "more/njala:1 Þá mælti ▸Konungr◂: far vel",
    ]
  })
}

test "gather's options" with scenarios {
  with_sagas(() => {
    write_file("sagas/eyrbyggja", "Kon[12r]ungs")
    expect run_command("gather sagas 'Kon*' vel -c 0 --match-case --marker '[*]' -o s").exit_code
      == 0
    expect rows("s") == ["eyrbyggja:1 ▸Konungs◂", "more/njala:1 ▸Konungr◂", "more/njala:1 ▸vel◂"]
  })
}

test "hidden files, sheets and what isn't text are left out" with scenarios {
  with_sagas(() => {
    write_file("sagas/.git/egla", egla)
    write_file("sagas/more/.njala.swp", njala)
    write_file("sagas/scan", concat(["konungr ", [0xff]]))
    expect run_command("gather sagas konungr -o sagas/sheet").exit_code == 0
    expect run_command("gather sagas konungr -o sheet") == CommandResult {
      stdout: "Gathered 3 occurrences from 2 texts into sheet.\n",
      stderr: "concord: skipped scan: it isn't UTF-8 text\n",
    }
  })
}

test "gather never overwrites a file" with scenarios {
  with_sagas(() => {
    expect run_command("gather sagas konungr -o sagas/egla").exit_code == 2
    expect contents("sagas/egla") == egla
  })
}

test "gather's other endings" with scenarios {
  with_sagas(() => {
    expect run_command("gather sagas jarl -o sheet").exit_code == 1
    expect run_command("gather sagas 'two words' -o sheet").exit_code == 2
    expect run_command("gather nowhere jarl -o sheet")
      == CommandResult { exit_code: 2, stderr: "concord: \"nowhere\": no such file or folder\n" }
    expect read_file("sheet") is none
  })
}
