# Notes

## Open questions
- **What does a line marker look like?** SPEC.md doesn't say. By default it's one of TEI's empty
  elements `<lb/>`, `<cb/>` and `<pb/>`, with any attributes. `--marker` names other forms.
- **Does "recoverable" mean after a crash, or after a change of mind?** Both are provided.
- **Does a row that leaves a word alone contradict a row that changes it?** Taken as no, or every
  edit would have to be repeated in each excerpt that shows it.
- **Where does a marker go when the letters on both sides of it are replaced?** The old and new
  spellings are lined up letter by letter, and it keeps its place in that line-up.

## Rules that must always hold
1. An edit that I make in several overlapping excerpts is made once in the text.
2. If my rows contradict each other, none of them wins. They come back to me in a smaller sheet.
3. Deleting a row from the sheet deletes nothing from a text.
4. Every byte outside my accepted edits stays as it was, and so does every line marker.
5. My accepted edits reach all of their texts or none, even if the machine dies halfway.
6. What somebody else wrote in a text after I gathered my sheet is never lost.
