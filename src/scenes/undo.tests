// Taking a commit back.
import server/scenarios { CommandResult, run_command, write_file }
import ./helpers { respelled }
import ./two_sagas { egla, njala, sagas, with_edited_sheet }

test "a commit can be undone, and then made again" with scenarios {
  with_edited_sheet(() => {
    expect run_command("apply sagas sheet").exit_code == 0
    expect run_command("undo sagas 1") == CommandResult { stdout: "Undid commit 1.\n" }
    expect sagas() == (egla, njala)
    expect run_command("undo sagas 1")
      == CommandResult { exit_code: 2, stderr: "concord: there's no commit 1\n" }
    expect run_command("apply sagas sheet").exit_code == 0
    expect sagas() == (respelled(egla), respelled(njala))
  })
}

test "an undo that would lose later work is refused whole" with scenarios {
  with_edited_sheet(() => {
    expect run_command("apply sagas sheet").exit_code == 0
    write_file("sagas/more/njala", "later work")
    expect run_command("undo sagas 1").exit_code == 2
    expect sagas() == (respelled(egla), "later work")
  })
}

test "an undo is refused whole if an old version has been damaged" with scenarios {
  with_edited_sheet(() => {
    expect run_command("apply sagas sheet").exit_code == 0
    write_file("sagas/.concord/commit-1/1", "")
    result = run_command("undo sagas 1")
    expect sagas() == (respelled(egla), respelled(njala))
    expect result == CommandResult {
      exit_code: 2,
      stderr: "concord: the old version of more/njala is gone or changed, so nothing was undone\n",
    }
  })
}
