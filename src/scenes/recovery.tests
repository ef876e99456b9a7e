// What each command does about a commit that was interrupted, in its own corpus or in another.
import server/scenarios { CommandResult, read_file, run_command, write_file }
import ./helpers { contents, replace_all, with_files }
import ./two_sagas { egla, njala, sagas, with_edited_sheet, with_sagas }

// Leaves things as a crash just before the last step of this commit does.
fn mark_unfinished(corpus: Str, commit: Int) {
  for name in ["0", "1", "2", "3", "manifest"] {
    saved = scenarios.read_file_bytes("{corpus}/.concord/commit-{commit}/{name}") else continue
    write_file("{corpus}/.concord/pending/{name}", saved)
  }
}

fn apply_and_crash() {
  expect run_command("apply sagas sheet").exit_code == 0
  mark_unfinished("sagas", commit: 1)
}

// Each of these is a corpus, with a text of its own.
const nested: List<Text> = ["a", "a/b", "a/b/c/d", "a/bb"]

fn nested_texts() -> List<Text> { nested.map(folder => contents("{folder}/text")) }

test "recover says which text it couldn't restore" with scenarios {
  with_edited_sheet(() => {
    apply_and_crash()
    write_file("sagas/egla", "later work")
    result = run_command("recover sagas")
    expect result.exit_code == 1
    expect result.stderr.contains("Its other version is sagas/.concord/rescued-1/0")
    expect sagas() == ("later work", njala)
    expect contents("sagas/.concord/rescued-1/0") == egla
    expect run_command("recover sagas") == CommandResult {}
  })
}

test "any command exits with 1 if its recovery couldn't restore a text" with scenarios {
  with_edited_sheet(() => {
    write_file("sagas/laxdaela", "jarl")
    expect run_command("gather sagas jarl -o other").exit_code == 0
    replace_all("other", "jarl", "iarl")
    apply_and_crash()
    write_file("sagas/egla", "later work")
    result = run_command(each("gather sagas jarl -o new", "apply sagas other"))
    expect result.stderr.contains("egla has been changed since")
    expect result.exit_code == 1
  })
}

test "work in a subfolder doesn't make half a commit permanent" with scenarios {
  with_edited_sheet(() => {
    longer = njala + "Síðan fór jarl heim ok sat þar um vetrinn."
    write_file("sagas/more/njala", longer)
    expect run_command("gather sagas/more vetrinn -o other").exit_code == 0
    replace_all("other", "vetrinn", "sumarit")
    apply_and_crash()
    refusal = run_command("apply sagas/more other")
    expect run_command("recover sagas").exit_code == 0
    expect sagas() == (egla, longer)
    expect refusal == CommandResult {
      exit_code: 2,
      stderr: "concord: /here/sagas has an unfinished commit. Run `concord recover` on it first\n",
    }

    expect run_command("apply sagas/more other").exit_code == 0
  })
}

test "gather is refused if a folder above or inside has an unfinished commit" with scenarios {
  with_sagas(() => {
    (corpus, crashed) = each(("sagas/more", "sagas"), ("sagas", "sagas/more"))
    write_file("{crashed}/.concord/pending/0", njala)
    result = run_command("gather {corpus} konungr -o sheet")
    expect (result.exit_code, result.stdout) == (2, "")
    expect result.stderr.contains("{crashed} has an unfinished commit. Run `concord recover`")
    expect read_file("sheet") is none
  })
}

test "no command builds on an interrupted commit, whichever folder is named" with scenarios {
  set_time_limit(120s)
  with_files([], () => {
    for folder in nested { write_file("{folder}/text", "jarl") }
    corpus = nested[each(0..4)]
    crashed = nested[each(0..4)]

    // The corpus has a commit to undo, and a sheet to apply.
    expect run_command("gather {corpus} jarl -o first").exit_code == 0
    replace_all("first", "jarl", "iarl")
    expect run_command("apply {corpus} first").exit_code == 0
    expect run_command("gather {corpus} iarl -o second").exit_code == 0
    replace_all("second", "iarl", "earl")

    whole = nested_texts()
    expect run_command("gather {crashed} '*' -o sheet").exit_code == 0
    replace_all("sheet", "arl", "arlinn")
    expect run_command("apply {crashed} sheet").exit_code == 0
    mark_unfinished(crashed, commit: if crashed == corpus { 2 } else { 1 })
    broken = nested_texts()

    commands: List<Text> = [
      "gather % '*' -o new",
      "apply % second --dry-run",
      "undo % 1",
      "apply % first",
      "apply % second",
    ]
    if corpus.starts_with("{crashed}/") or crashed.starts_with("{corpus}/") {
      for path in [
        "{corpus}",
        "./{corpus}/",
        "a/./../{corpus}",
        "/here/{corpus}",
        "a/b/c/../../../{corpus}/.",
      ] {
        for command in commands {
          result = run_command(command.replace("%", path))
          expect (result.exit_code, result.stdout) == (2, "")
          expect result.stderr.contains("{crashed} has an unfinished commit. Run `concord recover`")
        }
      }

      expect run_command("recover {corpus}") == CommandResult {}
      expect (nested_texts(), read_file("new")) == (broken, none)
      expect run_command("recover {crashed}").exit_code == 0
      expect nested_texts() == whole
    }

    for command in commands {
      expect run_command(command.replace("%", corpus)).exit_code == 0
    }

    expect run_command("recover {crashed}").exit_code == 0
    expect nested_texts().all(text => not text.contains("inn"))
  })
}
