# Notes

## Open questions
- **What if two rows replace like words side by side by the same word?** `við við` becomes `þá við` in
  one and `við þá` in the other. Each may have dropped a við and added þá, which rule 1 would make once.
  But that's also just how a sheet reads when every ▸við◂ is replaced. Taken as that, so both are made.

## Rules that must always hold
1. An edit that I make in several overlapping excerpts is made once in the text, and only to the word
   that I made it to, whatever else those rows change.
2. If my rows contradict each other, none of them wins. They come back to me in a smaller sheet.
3. Deleting a row from the sheet deletes nothing from a text.
4. Every byte outside my accepted edits stays as it was, and so does every line marker.
5. My accepted edits reach all of their texts or none, even if the machine dies halfway.
6. What somebody else wrote in a text after I gathered my sheet is never lost.
7. In a changed text, my edit goes only to the one passage that reads as mine did.
8. Every row that I edited is made, was made already, or comes back.
9. No command builds on an interrupted commit, whichever folder I name.
10. With `--tei`, a well-formed file stays well-formed, and keeps all of its markup, byte for byte and
    in order.
11. An edit that's made reads in a fresh sheet just as I typed it.
12. The order in which I name the sheets makes no difference to the texts.
13. A word that a row leaves as it was keeps its tags, markers and references, within the limit that
    README.md gives.
14. Neither an apply nor an undo reverses a change that I made to a text's permissions.

## Other rules

With `--tei`, the rules under TEI, here and in README.md, replace the others where they differ.

### Gathering
- The texts are the regular UTF-8 files anywhere below the corpus. Links and other files are skipped
  with a warning. Hidden names and sheets are skipped silently. A file that can't be read is a failure.
- A word is a run of letters, digits, accents, private-use characters and ⁊. A marker doesn't end a
  word, so konungr isn't found in `Haraldr<lb/>konungr`. A hyphen, an apostrophe or a line break does,
  so a word that's divided over two lines of the file is two words.
- An accented letter matches whether it's stored as one character or two, and never matches the bare
  letter, even beside a `*`. Any combining mark counts as an accent, and `?` matches a letter with all
  of its accents.
- The default markers may have any attributes. An empty element whose name only begins as theirs do,
  such as `<lbl/>`, is hidden too. `<lb></lb>` is plain text.
- A marker can't contain its own first character, so an opening that's never closed hides nothing.
- A tab shows as ␉, other control characters likewise, and a text's own │ ▸ ◂ as ┆ ▹ ◃. Typing one of
  those writes what it stands for. A typed ↵ is CR LF in a file that has any, and otherwise LF.
- A sheet never replaces a file that has other contents.
- Only the user who gathered a sheet can apply it, since its record is private.

### Applying
- A line that isn't a whole row, a comment or blank makes the whole sheet be refused. So does a row
  whose number was changed.
- A row whose excerpt is blank counts as deleted. To delete all of an excerpt's words, leave `▸◂`.
- Spaces at the ends of an excerpt, and the column with the file's name, are ignored.
- A row is applied whole or not at all.
- A row that's copied counts as two rows, which may agree or contradict each other.
- A row that leaves a word alone doesn't contradict a row that changes it.
- Two different edits to one word contradict each other, even if they change different letters. So do
  two that touch, unless one of them only replaces a word by a word.
- If a row drops words in one place and adds words in another, it's contradicted by any edit in
  between that it doesn't make too.
- Two rows also contradict each other if they write the same word or punctuation side by side, where
  one of them shows both places, since that may be one addition. To get both, put them in one row.
- A row can be read in two ways where it moves a word, where it rewords words side by side, or where
  a word that it drops, adds or replaces stands beside its like. Another row's edit there, or at its
  edge, contradicts it, unless some row makes both. Two replacements of a word by a word only contradict
  each other there if they have the same old word or the same new word, but not both.
- It isn't rewording to split or join words, or to replace a word by one that's spelled much like it.
  That means that they share at least half of the longer one, at their starts and ends.
- Markers can't be added or removed from a sheet. Those in a deleted word stay. A row that types one
  comes back, and if edits form one between them, so do all of that text's edited rows.
- If the letters on both sides of a marker are replaced, the old and new spellings are lined up letter
  by letter, and the marker keeps its place in that line-up.
- A row follows its passage wherever in its text that has been moved. One that can't be followed comes
  back showing the current text at about its old place, with what was typed as a comment.
- If a row's passage occurs more than once in either version, the reason given is that it can't be
  told from another. A row that's also contradicted, or types a marker, gives that reason instead.
- A row's edit has already been made, even if a word near it has changed too, if the edited excerpt
  stands in its old place among seven unchanged words, or in an unchanged beginning or ending of the
  text, and that stretch reads like no other. So if "Haraldr konungr" becomes "Eiríkr gramr" where it
  stands, a row that asks for gramr with `--context 0` counts as made. Where it can't be told, as when
  two like clauses are swapped after an apply, the row comes back.
- A row comes back if its passage is found, but its edit also seems to have been made in its old place.
- If two rows make the same edit, and their passages are now apart because the words that they share
  have been written twice, both come back. Otherwise the edit would be made twice (rule 1).
- A row also comes back if another row's edit is seen to have been made inside its passage, since what
  still reads as that passage is then a copy.
- A change to a text's line endings alone doesn't count as a change, since a sheet shows both as ↵.
- A row that does more than respell words also comes back if the spaces or punctuation beside such
  an edit have changed, or the next word has, even outside its excerpt.
- Applying a sheet again doesn't repeat its edits, and doesn't replace its conflicts sheet.
- The rows of a file that's missing, read-only or open for writing come back.

### Several sheets
- Sheets share a text if both were gathered with a row in it, even one that's since been deleted. They
  were made from different versions if any byte differs, even in a marker.
- Markers are the same if they're the same forms, in any order, whether they were given or the default.
- A sheet that's named twice counts once, and so does a copy of it with the same rows.
- An error names one sheet, or one pair, even if there are more. With one sheet, it needn't name it.
- Rows of different sheets contradict each other just as rows of one sheet do, even if each would be
  made alone. So they all come back.
- If the sheets' edits to a text only fail together, by forming a marker or breaking its XML, all of
  that text's edited rows come back.
- In a changed text, a row comes back if another sheet's rows show that its edit would land in a copy,
  though its sheet alone would edit the copy.
- Where several sheets have edited rows in a text, those that come back are in the text's order.
- If one sheet's edits to a text fail together, only that sheet's rows there come back.
- A word that only a third sheet edits still keeps two like additions apart. If one sheet makes both,
  they're judged as if it were applied alone.
- A row's edit has already been made if that's seen with its own sheet alone, or with all of them. So
  the sheets can be applied again, and one of them may have been applied before.

### TEI
- A text's name ends in `.xml`, in small letters. The warning for a skipped one gives just one flaw.
- Well-formed means as in XML 1.0, with no check of namespaces. So a named entity other than XML's
  five may be in hidden markup, but only if the file has a DOCTYPE.
- A transcription that isn't UTF-8 isn't well-formed, so gather names its line and exits with 1. One
  that only declares another encoding is read as UTF-8, and anything but ASCII that I type there is
  written as a reference, such as `&#254;`, so that other programs read it rightly.
- White space is the space, the tab, CR and LF. At a `break="no"`, a reference to one of those or to
  `-` is hidden as that character is. One stretch of such breaks hides one hyphen, and no white space
  before it. The attribute has no prefix, and its value is exactly `no`.
- A text's own `¦` is shown as it is. It can be kept or deleted, like an `&lt;`.
- A `¦` that a row shows has to read as it's left, but one just outside its excerpt needn't stay. So
  with `--context 0`, konungr can be deleted from `ok¦konungr¦fór`, or have a comma put after it.
- To move a `<` or a `¦` counts as adding one. A row may seem to do that if it swaps the words on
  either side of it, or drops a word with its `¦` and adds a word with another.
- What's typed in place of a `¦` goes before the markup, except for letters that begin the next word.
- A row that puts a space where a word is divided comes back even if a hyphen there would leave the
  space showing. A divided word can be deleted if its hyphen keeps the words on either side apart.
- Markup isn't moved to make a row fit. If two tagged words are replaced by one, and lining up their
  letters leaves a tag inside it, the row comes back.
- Each row is tried alone, and then the rest together. Both are judged in the text's current markup.
  If a row could only be made because that had changed, a second apply sends it back.

### Committing
- A commit is recoverable in both senses: it's rolled back after a crash, and can be undone later.
- A changed file is a new file with the old one's permissions. Its other hard links keep the old text.
- The corpus has to be on one file system. A commit that would change a text on another is rolled back.
- A commit's folder is private. So only the user who made a commit can undo it, or roll it back after
  a crash. Until they do that, other users' commands fail.
- An undo is refused if an old version in `commit-N/` is missing or has changed, as it does when it's
  edited through another hard link.
- An undo is also refused if an old version's permissions have changed. But it goes ahead if the text
  and its old version now have the same ones, as after `chmod -R` on the corpus, since it reverses nothing.
- A commit by a release that didn't record permissions can't be undone if it couldn't keep a text's
  group. Any setuid, setgid or sticky bit that it dropped comes back with the undo.
- Recovery from a crash can't be refused. If a text's permissions have changed since it was replaced,
  it gets its old contents and keeps those permissions.
- If a file or its permissions change while a commit is preparing to replace it, or it's opened for
  writing, the whole commit is rolled back.
- An undo is refused while one of its texts is open for writing. If a rollback or an undo that has
  begun meets such a text, it stops, and every command fails until the text is closed. The next one
  then finishes the job.
- After a crash, other programs may see some texts old and some new until the next command runs. On
  a disk such as NFS, one text may be missing until then.
- If a text is edited between a crash and its recovery, that version stays. The version from before
  the commit is kept in `.concord/rescued-N/`, and a warning names it.

### One corpus inside another
- A folder is above the corpus if it really holds it, wherever any links in its path are.
- A command that's refused doesn't roll back its own corpus's commit either. The error gives the
  other folder's full path, and names just one if there are several.
- A command waits for one that's running on a corpus above it, and makes the next one there wait. That
  holds once the outer folder has its `.concord`, and if the user may list that folder. A first gather
  there doesn't wait, and is refused if it meets a commit that's still being made.
- A folder that the user can't enter isn't searched, nor are the subfolders of one that they can't
  list. If another corpus's `.concord` is there but can't be entered, the command fails.
