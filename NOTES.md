# Notes

## Rules that must always hold
1. An edit that I make in several overlapping excerpts is made once in the text, and only to the word
   that I made it to, whatever else those rows change. README.md gives the limit, for like words that
   stand side by side.
2. If my rows contradict each other, none of them wins. They come back to me in a smaller sheet.
3. Deleting a row from the sheet deletes nothing from a text.
4. Every byte outside my accepted edits stays as it was, and so does every line marker.
5. My accepted edits reach all of their texts or none, even if the machine dies halfway.
6. What somebody else wrote in a text after I gathered my sheet is never lost.
7. In a changed text, my edit goes only to the one passage that reads as mine did.
8. Every row that I edited is made, was made already, or comes back.
9. No command builds on an interrupted commit, whichever folder I name.
10. With `--tei`, a well-formed file stays well-formed, and keeps all of its markup, byte for byte and
    in order.
11. An edit that's made reads in a fresh sheet just as I typed it.
12. The order in which I name the sheets makes no difference to the texts.
13. A word that a row leaves as it was keeps its tags, markers and references, within the limit that
    README.md gives.
14. Neither an apply nor an undo reverses a change that I made to a text's permissions.

## Other rules

### Gathering
- The texts are the regular UTF-8 files anywhere below the corpus. Links and other files are skipped
  with a warning. Hidden names and sheets are skipped silently. A file that can't be read is a failure.
- A word is a run of letters, digits, accents, private-use characters and ⁊. A hyphen, an apostrophe or
  a line break ends it. Without `--tei` a marker doesn't, so konungr isn't found in `Haraldr<lb/>konungr`.
- An accented letter matches whether it's stored as one character or two, and never matches the bare
  letter, even beside a `*`. Any combining mark counts as an accent, and `?` matches a letter with all
  of its accents.
- The default markers may have any attributes. An empty element whose name only begins as theirs do,
  such as `<lbl/>`, is hidden too. `<lb></lb>` is plain text.
- A marker can't contain its own first character, so an opening that's never closed hides nothing.
- A sheet never replaces a file that has other contents.

### Reading a sheet
- A tab shows as ␉, other control characters likewise, and a text's own │ ▸ ◂ as ┆ ▹ ◃. Typing one of
  those writes what it stands for. A typed ↵ is CR LF in a file that has any, and otherwise LF.
- A line that isn't a whole row, a comment or blank makes the whole sheet be refused. So does a row
  whose number was changed.
- A row whose excerpt is blank counts as deleted. To delete all of an excerpt's words, leave `▸◂`.
- Spaces at the ends of an excerpt, and the column with the file's name, are ignored.
- A row that's copied counts as two rows. But a sheet that's named twice counts once, and so does a
  copy of it with the same rows.

### Applying
- A row is applied whole or not at all.
- Rows contradict each other in four cases. A row that leaves a word alone doesn't contradict one that
  changes it.
  1. They make different edits to one word, even to different letters. Two edits that only touch count
     too, unless one of them only replaces a word by a word.
  2. One drops words in one place and adds words in another, and the other has an edit in between that
     the first doesn't make too.
  3. They write the same word or punctuation side by side, and one of them shows both places, so that
     it may be one addition. To get both, put them in one row. A word that only a third sheet edits
     keeps the two apart, and if one sheet makes both, they're judged as if it were applied alone.
  4. One can be read in two ways, the other has an edit there or at its edge, and no row makes both.
     That's where a row moves a word, rewords words side by side, or drops, adds or replaces a word
     beside its like. It isn't rewording to split or join words, or to replace a word by one that shares
     at least half of the longer one, at their starts and ends. Two replacements of a word by a word
     only count if they have the same old word or the same new word, but not both.
- Markers can't be added or removed from a sheet, and those in a deleted word stay. If the letters on
  both sides of one are replaced, the old and new spellings are lined up letter by letter, and the
  marker keeps its place in that line-up.
- A row that types a marker comes back. If one sheet's edits to a text form a marker between them, or
  break its XML, all of that sheet's edited rows there come back, and other sheets' rows are made.
- The rows of a file that's missing, read-only or open for writing come back.
- Where several sheets have edited rows in a text, those that come back are in the text's order.

### Changed texts
- A change to a text's line endings alone doesn't count as a change, since a sheet shows both as ↵.
- A row that can't be followed comes back showing the current text at about its old place, with what
  was typed as a comment. If its passage occurs more than once in either version, the reason given is
  that it can't be told from another, unless the row is also contradicted or types a marker.
- A row that does more than respell words also comes back if the spaces or punctuation beside such
  an edit have changed, or the next word has, even outside its excerpt.
- An edit that has already been made isn't repeated, so sheets can be applied again, alone or together,
  and that doesn't replace their conflicts sheet. An edit counts as made if the edited excerpt stands in
  its old place among seven unchanged words, or in an unchanged beginning or ending of the text, and
  that stretch reads like no other. That may be seen with its own sheet alone or with all of them, and
  even if a word near it has changed too. So if "Haraldr konungr" becomes "Eiríkr gramr" where it
  stands, a row that asks for gramr with `--context 0` counts as made. Where it can't be told, as when
  two like clauses are swapped after an apply, the row comes back.
- A row whose passage is found still comes back if that seems to be a copy. That's so if its own edit
  seems to have been made in its old place, or another row's edit has been made inside its passage, or
  another row makes the same edit and the words that they share have since been written twice. The
  other row may be another sheet's, even if the first sheet alone would edit the copy.

### Sheets that can't be applied together
- Sheets share a text if both were gathered with a row in it, even one that's since been deleted. They
  were made from different versions if any byte differs, even in a marker.
- Markers are the same if they're the same forms, in any order, whether they were given or the default.
- An error names one sheet, or one pair, even if there are more.

### TEI
These, and README.md's rules on TEI, replace the others where they differ.
- A text's name ends in `.xml`, in small letters. The warning for a skipped one gives just one flaw.
- Well-formed means as in XML 1.0, with no check of namespaces. So a named entity other than XML's
  five may be in hidden markup, but only if the file has a DOCTYPE.
- A transcription that isn't UTF-8 isn't well-formed. One that only declares another encoding is read
  as UTF-8, and anything but ASCII that I type there is written as a reference, such as `&#254;`, so
  that other programs read it rightly.
- White space is the space, the tab, CR and LF. At a `break="no"`, a reference to one of those or to
  `-` is hidden as that character is. One stretch of such breaks hides one hyphen, and no white space
  before it. The attribute has no prefix, and its value is exactly `no`.
- A text's own `¦` is shown as it is. It can be kept or deleted, like an `&lt;`. To move a `<` or a `¦`
  counts as adding one. A row may seem to do that if it swaps the words on either side of it, or drops
  a word with its `¦` and adds a word with another.
- A `¦` that a row shows has to read as it's left, but one just outside its excerpt needn't stay. So
  with `--context 0`, konungr can be deleted from `ok¦konungr¦fór`, or have a comma put after it.
- What's typed in place of a `¦` goes before the markup, except for letters that begin the next word.
- A row that puts a space where a word is divided comes back even if a hyphen there would leave the
  space showing. A divided word can be deleted if its hyphen keeps the words on either side apart.
- If two tagged words are replaced by one, and lining up their letters leaves a tag inside it, the row
  comes back.
- Rows are judged in the text's current markup. If a row could only be made because that had changed,
  a second apply sends it back.

### Committing
- A sheet's record and a commit's folder are private. So only the user who gathered a sheet can apply
  it, and only the one who made a commit can undo it, or roll it back after a crash. Until they roll it
  back, other users' commands fail.
- A changed file is a new file, so its other hard links keep the old text.
- The whole commit is rolled back if one of its texts is on another file system than the corpus, or if
  it's changed, given other permissions or opened for writing while the commit is preparing to replace it.
- An undo is refused if one of its texts is open for writing, or if an old version in `commit-N/` is
  missing or has other contents or permissions, as it does when it's edited through another hard link.
  README.md gives the exception for permissions.
- A commit by a release that didn't record permissions can't be undone if it couldn't keep a text's
  group. Any setuid, setgid or sticky bit that it dropped comes back with the undo.
- If a rollback, or an undo that has begun, meets a text that's open for writing, it stops, and every
  command fails until the text is closed. The next one then finishes the job.
- After a crash, other programs may see some texts old and some new until the next command runs. On
  a disk such as NFS, one text may be missing until then.
- Recovery from a crash can't be refused, and keeps what was done since. A text whose permissions have
  changed gets its old contents and keeps those permissions. One that was edited stays as it is. Its
  version from before the commit is kept in `.concord/rescued-N/`, and a warning names it.

### One corpus inside another
- A folder is above the corpus if it really holds it, wherever any links in its path are.
- A command that's refused doesn't roll back its own corpus's commit either. The error gives the
  other folder's full path, and names just one if there are several.
- A command waits for one that's running on a corpus above it, and makes the next one there wait. That
  holds once the outer folder has its `.concord`, and if the user may list that folder. A first gather
  there doesn't wait, and is refused if it meets a commit that's still being made.
- A folder that the user can't enter isn't searched, nor are the subfolders of one that they can't
  list. If another corpus's `.concord` is there but can't be entered, the command fails.
