// Commands that meet a kill, a power cut, a failing disk or another program.
import sim
import server/scenarios { check_all_or_nothing, check_concurrent, run_command, write_file }
import ./helpers { contents, replace_all, respelled }
import ./two_sagas { egla, njala, sagas, show_state, with_edited_sheet, with_sagas }

// Tries a local disk, and one that's like NFS.
fn on_each_disk() {
  is_local = each(true, false)
  scenarios.main_host().edit_disk(disk => {
    disk.supports_swaps = is_local
    disk.supports_new_renames = is_local
  })
}

test "whatever fails, an apply is all or nothing" with scenarios {
  set_time_limit(120s)
  with_edited_sheet(() => {
    on_each_disk()
    check_all_or_nothing("apply sagas sheet", reads: [show_state])
  })
}

test "whatever fails, an apply of several sheets is all or nothing" with scenarios {
  set_time_limit(120s)
  with_sagas(() => {
    for word in ["heim", "vel"] {
      expect run_command("gather sagas {word} -o {word}").exit_code == 0
      replace_all(word, "▸", "▸all")
    }

    check_all_or_nothing("apply sagas heim vel", reads: ["apply sagas heim vel --dry-run"])
  })
}

test "whatever fails, an undo is all or nothing" with scenarios {
  set_time_limit(120s)
  with_edited_sheet(() => {
    on_each_disk()
    expect run_command("apply sagas sheet").exit_code == 0
    check_all_or_nothing("undo sagas 1", reads: [show_state])
  })
}

test "two commands at once act as if one ran after the other" with scenarios {
  set_time_limit(120s)
  with_edited_sheet(() => {
    expect run_command("gather sagas heim vel -c 0 -o other").exit_code == 0
    replace_all("other", "▸", "▸all")
    second =
      each("apply sagas sheet", "apply sagas other", "undo sagas 1", "gather sagas ok -o new")
    check_concurrent("apply sagas sheet", second, reads: [
      show_state,
      "apply sagas other --dry-run",
    ])
  })
}

test "commands on a corpus and on one inside it take turns" with scenarios {
  set_time_limit(120s)
  with_edited_sheet(() => {
    expect run_command("gather sagas/more vel -c 0 -o other").exit_code == 0
    replace_all("other", "▸", "▸all")
    (outer, inner) = ("apply sagas sheet", "apply sagas/more other")
    (first, second) = each((outer, inner), (inner, outer))
    check_concurrent(first, second, reads: [show_state, "{inner} --dry-run"])
  })
}

test "an editor that saves at any moment of an apply loses nothing" with scenarios {
  set_time_limit(120s)
  with_edited_sheet(() => {
    on_each_disk()
    operation = each(1..=260)
    (result, saved) = sim.pause_at_file_operation(
      operation,
      1m,
      () => run_command("apply sagas sheet"),
      _ => write_file("sagas/more/njala", "their work"),
    )

    if operation == 260 { expect saved is none }  // So no operation was left out.
    expect sagas().1 == if saved is none { respelled(njala) } else { "their work" }
    expect sagas().0 == if result.exit_code == 2 { egla } else { respelled(egla) }
  })
}

test "an editor that saves at any moment of an undo loses nothing, and is reported" with scenarios {
  set_time_limit(120s)
  with_edited_sheet(() => {
    expect run_command("apply sagas sheet").exit_code == 0
    operation = each(1..=200)
    (result, seen) = sim.pause_at_file_operation(
      operation,
      1m,
      () => run_command("undo sagas 1"),
      _ => {
        found = contents("sagas/more/njala")
        write_file("sagas/more/njala", "their work")
        found
      },
    )

    if operation == 200 { expect seen is none }  // So no operation was left out.
    expect sagas().1 == if seen is none { njala } else { "their work" }
    expect sagas().0 == if result.exit_code == 2 { respelled(egla) } else { egla }

    // It hasn't succeeded if the editor saved over the version that it was to take back.
    expect (result.exit_code != 0) == (seen == respelled(njala))
  })
}
