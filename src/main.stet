// The command line.
import cli
import io
import system
import ./corpus { Corpus }
import ./gather { Concordance }
import ./markers
import ./words

// Gathers every occurrence of a word into one sheet, and writes the sheet's edits back.
type Command =
  | gather(corpus: cli.File, words: Patterns, Gather)  // make a sheet of the words' occurrences

type Patterns = List<words.Pattern> where it.size > 0

data Gather {
  out: cli.File,                // the sheet to make
  context: Size = 5,            // how many words to show on each side
  match_case: Bool,             // tell capitals from small letters
  markers: List<markers.Form>,  // what a line marker looks like, if not <lb*/>, <cb*/> or <pb*/>
}

Command is cli.Cli

Gather is cli.Cli {
  out as "-o --out SHEET", context as "-c --context", markers as "--marker FORM"
}

table Outcome     | exit_code: u8 {
  done            | 0
  needs_attention | 1
  failed          | 2
}

// A sheet that's already there may hold hours of work, so it's never replaced by another.
fn save_sheet(path: Path, text: Str) {
  io.save_new(path, text) catch io.Error(e) {
    if e.reason is not :exists or io.read(path) != text.bytes { fail e }
    io.sync_parent(path)
  }
}

fn run_gather(folder: Path, patterns: Patterns, options: Gather) -> Outcome {
  texts = Corpus.open(folder)
  forms = if options.markers.is_empty() { markers.tei } else { options.markers }
  var concordance = Concordance(words.Query(patterns, options.match_case), options.context, forms)
  texts.each_text((name, text) => concordance.add(name, text))
  found = concordance.made_from
  if found.sources.is_empty() {
    Console.print("No occurrences were found, so no sheet was made.")
    return :needs_attention
  }

  save_sheet(options.out.path(), concordance.render(texts.remember(found)))
  occurrences = found.row_count().with_noun("occurrence", "occurrences")
  sources = found.sources.size.with_noun("text", "texts")
  Console.print("Gathered {occurrences} from {sources} into {options.out.text()}.")
  :done
}

fn run(command: Command) -> Outcome {
  match command {
    :gather(folder, patterns, options) => run_gather(folder.path(), patterns, options)
  }
}

fn main() -> u8 {
  command = cli.read<Command>("concord") catch e { return cli.report(e) }
  outcome = run(command) catch e {
    return io.report(Outcome.failed.exit_code, "concord: {system.unquoted_line("{e}")}")
  }

  outcome.exit_code
}
