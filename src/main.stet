// The command line.
import cli
import file_details
import io
import system
import ./batch { Batch, Sheet }
import ./corpus { Corpus }
import ./gather { Concordance }
import ./journal
import ./markers
import ./reading { Notation }
import ./review { Review }
import ./sheet
import ./words

// Gathers every occurrence of a word into one sheet, and writes the sheet's edits back.
type Command =
  | gather(corpus: cli.File, words: Patterns, Gather)  // make a sheet of the words' occurrences
  | apply(corpus: cli.File, sheet: SheetFiles, Apply)  // write the sheets' edits to the texts
  | undo(corpus: cli.File, commit: Int)                // restore the texts that a commit changed
  | recover(corpus: cli.File)                          // roll back a commit that was interrupted

type Patterns = List<words.Pattern> where it.size > 0
type SheetFiles = List<cli.File> where it.size > 0

data Gather {
  out: cli.File,  // the sheet to make
  context: Size = 5,  // how many words to show on each side
  match_case: Bool,  // tell capitals from small letters
  markers: List<markers.Form>,  // what a line marker looks like, if not <lb*/>, <cb*/> or <pb*/>
  tei: Bool,  // read only .xml files, as TEI transcriptions, and hide their markup
} where not tei or markers.is_empty(), "--tei can't be used with --marker"

fn Gather.notation(self) -> Notation {
  if @tei { return :tei }
  :markers(if @markers.is_empty() { markers.default_forms } else { @markers })
}

data Apply {
  dry_run: Bool,         // only list the edits
  conflicts: cli.File?,  // the sheet to make of any conflicts, if not ./conflicts-NUMBER.sheet
}

Command is cli.Cli
Apply is cli.Cli { conflicts as "--conflicts SHEET" }

Gather is cli.Cli {
  out as "-o --out SHEET", context as "-c --context", markers as "--marker FORM"
}

table Outcome     | exit_code: u8 {
  done            | 0
  needs_attention | 1
  failed          | 2
}

// The outcome of a command that has done its own job.
fn finished(texts: Corpus) -> Outcome {
  if texts.is_restored { :done } else { :needs_attention }
}

// A text is only changed through the journal. Other files are sheets, which replace nothing, and
// their records.
claim never uses files except [
  files.read,
  io.Folder.open_to_edit,
  io.Folder.lock,
  Corpus.examine,
  Corpus.remember,
  io.save_new,
  io.sync_parent,
  journal.commit,
  journal.reopen,
  journal.recover,
]

// A sheet that's already there may hold hours of work, so it's never replaced by another.
fn save_sheet(path: Path, text: Str) {
  io.save_new(path, text) catch io.Error(e) {
    if e.reason is not :exists { fail e }
    if file_details.open_regular_file(path).read_all() != text.bytes { fail e }
    io.sync_parent(path)
  }
}

fn run_gather(folder: Path, patterns: Patterns, options: Gather) -> Outcome {
  // Gathering never makes a commit.
  claim never uses journal.commit

  texts = Corpus.open(folder)
  notation = options.notation()
  query = words.Query(patterns, options.match_case)
  var concordance = Concordance(query, options.context, notation)
  is_flawless = texts.each_text(notation, (name, source) => concordance.add(name, source))
  found = concordance.made_from
  if found.sources.is_empty() {
    Console.print("No occurrences were found, so no sheet was made.")
    return :needs_attention
  }

  save_sheet(options.out.path(), concordance.render(texts.remember(found)))
  occurrences = found.row_count().with_noun("occurrence", "occurrences")
  sources = found.sources.size.with_noun("text", "texts")
  Console.print("Gathered {occurrences} from {sources} into {options.out.text()}.")
  if is_flawless { finished(texts) } else { :needs_attention }
}

// Returns the name of the new sheet.
fn save_conflicts(texts: Corpus, reviewed: Review, options: Apply) -> Text {
  text = reviewed.render_returned(texts.remember(reviewed.returned))
  if options.conflicts is some(file) {
    save_sheet(file.path(), text)
    return file.text()
  }

  // The name depends on the contents. So if it's taken, that's this same sheet, perhaps edited.
  name = "conflicts-{sheet.id_for(text)}.sheet"
  io.save_new("./{name}", text) catch io.Error { reason: :exists, .. } {
    io.sync_parent("./{name}")
  }

  name
}

data RefusedSheet { name: Text, reason: Text }

RefusedSheet is Shown {
  fn text(self) -> LogLine {
    "{system.unquoted_line(@name)}: {system.unquoted_line(@reason)}"
  }
}

// If there are several sheets, a failure of `work` says which of them it's about.
fn about_sheet<T, E: Shown>(files: SheetFiles, at: Size, work: fn() -> T fails E) -> T {
  work() catch e {
    if files.size == 1 { fail e }
    fail RefusedSheet { name: files[at].text(), reason: "{e}" }
  }
}

fn parse_sheets(files: SheetFiles) -> List<sheet.Edited> {
  claim if succeeds {
    every each in result { sheet.parse returned each }
  }

  List.filled_by(files.size, at => {
    text = io.read_text(files[at].path())
    about_sheet(files, at, () => sheet.parse(text))
  })
}

fn recall_sheets(texts: Corpus, files: SheetFiles, parsed: [sheet.Edited]) -> List<Sheet> {
  claim if succeeds { result.size == files.size }
  claim if succeeds {
    every at, each in result { each.edited == parsed[at] }
  }

  List.filled_by(files.size, at => {
    about_sheet(files, at, () => Sheet(files[at].text(), parsed[at], texts.recall(parsed[at].id)))
  })
}

fn run_apply(folder: Path, files: SheetFiles, options: Apply) -> Outcome {
  // A dry run makes no commit and no sheet, and a real one makes one commit at most.
  claim if options.dry_run { Corpus.commit never called and save_conflicts never called }
  claim Corpus.commit.calls.size <= 1

  // What's committed is what the review of the sheets' rows found. Any conflicts are saved first.
  claim before Corpus.commit(_, changes) {
    any Batch.new(sheets) returned pooled {
      sheets.size == files.size
        and (every each in sheets { sheet.parse returned each.edited })
        and any Review.new(given, _) returned found {
          identical(given, pooled)
            and changes == found.changes
            and (found.returned.row_count() == 0 or save_conflicts returned _)
        }
    }
  }

  parsed = parse_sheets(files)
  texts = Corpus.open(folder)
  sheets = recall_sheets(texts, files, parsed)
  reviewed = Review(Batch(sheets), name => texts.examine(name))
  edits = reviewed.edit_lines.size.with_noun("edit", "edits")
  totals = "{edits} in {reviewed.changes.size.with_noun("text", "texts")}"
  conflict_count = reviewed.returned.row_count()
  conflicts = conflict_count.with_noun("row", "rows")

  // The conflicts are saved first, so that nothing is committed if they can't be.
  ending = if conflict_count == 0 {
    ""
  } else if options.dry_run {
    " {conflicts} would come back."
  } else {
    " {conflicts} came back in {save_conflicts(texts, reviewed, options)}."
  }

  summary = if reviewed.changes.is_empty() {
    "No text was changed."
  } else if options.dry_run {
    "Would make {totals}."
  } else {
    "Made {totals}, as commit {texts.commit(reviewed.changes)}."
  }

  for line in reviewed.edit_lines { Console.print(line) }
  Console.print(summary + ending)
  if conflict_count == 0 { finished(texts) } else { :needs_attention }
}

fn run_undo(folder: Path, number: Int) -> Outcome {
  texts = Corpus.open(folder)
  if not texts.undo(number) { return :needs_attention }
  Console.print("Undid commit {number}.")
  finished(texts)
}

fn run(command: Command) -> Outcome {
  // No command says that all is done if it had to leave part of an interrupted commit in place.
  claim if succeeds and result is :done {
    corpus.recover_at returned true or any Corpus.open(_) returned texts { texts.is_restored }
  }

  match command {
    :gather(folder, patterns, options) => run_gather(folder.path(), patterns, options)
    :apply(folder, files, options) => run_apply(folder.path(), files, options)
    :undo(folder, number) => run_undo(folder.path(), number)
    :recover(folder) => if corpus.recover_at(folder.path()) { :done } else { :needs_attention }
  }
}

fn main() -> u8 {
  command = cli.read<Command>("concord") catch e { return cli.report(e) }
  outcome = run(command) catch e {
    return io.report(Outcome.failed.exit_code, "concord: {system.unquoted_line("{e}")}")
  }

  outcome.exit_code
}
