// One sitting, which uses every command. The tests of each subject are in scenes/.
import server/scenarios { CommandResult, read_file, run_command, write_file }
import ./scenes/helpers { contents, with_files }

const corpus_files: List<(Str, [u8])> = [
  ("c/a.txt", "Kon[12r]ungr mælti, en konungr þagði.\n"),
  ("c/b.txt", "Þar váru Konungs menn ok Konungr sjálfr.\n"),
  ("c/d.txt", "Þá fór Konungr heim aptr.\n"),
  ("c/.old/a.txt", "Konungr mælti.\n"),
]

// Row 1 is respelled, row 2 is deleted, row 3 is blanked, and row 4 deletes its words.
const edited_sheet = """
  #: 964046652569
  # Edit any part of an excerpt, and then pass this sheet to `concord apply`.
  # Deleting a row changes nothing. ↵ is a line break, and ▸ ◂ aren't part of the text.
  1-9231 │ a.txt:1 │ ▸Konungur◂ mælti │ 1
  3-1643 │ b.txt:1 │  │ 3
  4-0444 │ d.txt:1 │ ▸◂ │ 4

  """

fn texts() -> List<Text> { corpus_files.map(((name, _)) => contents(name)) }

fn expect_refusal(command: Str, reason: Str) {
  before = (texts(), contents("s"))
  result = run_command(command)
  expect (result.exit_code, result.stdout) == (2, "") and result.stderr.contains(reason)
  expect (texts(), contents("s")) == before
}

test "a sheet is gathered and applied, and the commands that are refused change no file"
    with scenarios {
  with_files(corpus_files, () => {
    expect run_command("gather c 'Kon*' --match-case --marker '[*]' -c 1 -o s")
      == CommandResult { stdout: "Gathered 4 occurrences from 3 texts into s.\n" }
    expect_refusal("gather c mælti -o s", "exists")

    write_file("edited", edited_sheet)
    expect run_command("apply c edited") == CommandResult {
      stdout: """
        a.txt:1: [Konungr] → [Konungur]
        d.txt:1: [fór Konungr heim] → []
        Made 2 edits in 2 texts, as commit 1.

        """,
    }

    expect texts() == [
      "Kon[12r]ungur mælti, en konungr þagði.\n",
      "Þar váru Konungs menn ok Konungr sjálfr.\n",
      "Þá  aptr.\n",
      "Konungr mælti.\n",
    ]

    write_file("c/d.txt", "Þá fór hann aptr.\n")
    expect_refusal("undo c 1", "d.txt")
    expect run_command("recover c") == CommandResult {}
    expect run_command("gather c heim -o none") == CommandResult {
      exit_code: 1,
      stdout: "No occurrences were found, so no sheet was made.\n",
    }

    expect read_file("none") is none
  })
}
