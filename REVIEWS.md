# Reviews

## 2027-01-09, after "Apply several sheets at once"

**Tried,** with the built program, as root:
- About 70,000 generated texts, plain and TEI, each with three sheets of random edits. They were applied
  in two orders, applied again, and applied after the texts had changed, and so were their conflicts.
  There was no panic, no lost or repeated addition, no ill-formed XML and no effect of order.
- Odd file names, links, pipes, a BOM and control characters; a sheet, a record and a manifest cut short;
  three applies at once; a kill during a commit; one corpus inside another; modes, owners and ACLs.
- A text of 400,000 words, a transcription of 200,000, `--context 100`, and up to 100 sheets.

Not tried: a second user, NFS, or a full disk.

### Bugs, worst first

**1. An undo gives back access that was taken away after the commit.**
- Input: `c/a.txt` has mode 660, and an ACL that lets users 1001 and 1002 read and write it. Gather, edit
  and apply. Take 1002 out of the ACL, which leaves the mode at 660. Run `concord undo c 1`.
- Right: the undo is refused. README.md says that it restores texts "if neither they nor their
  permissions have changed since".
- Seen: `Undid commit 1.`, exit code 0, and 1002 is in the ACL again. Likewise, a text of mode 600 that
  was given from 1001 to 1002 after the commit belongs to 1001 again, with no warning.

**2. A commit can't be undone if one of its texts had the setgid, setuid or sticky bit,** as every text
does after `chmod -R 2775` on a shared folder.

    mkdir c; echo 'Haraldr konungr' > c/a.txt; chmod -R 2775 c
    concord gather c konungr -o s; sed -i 's/▸konungr/▸konungur/' s
    concord apply c s; concord undo c 1

- Right: the commit is undone, since nobody has touched the text. NOTES.md also says that a changed
  file has the old one's permissions.
- Seen: apply silently changes the mode from 2775 to 775. The undo then exits with 2, saying
  `"a.txt" has another mode or group now, so nothing was undone`. It works after `chmod g+s c/a.txt`,
  but nothing tells the user that.

**3. Two sheets that edit different words side by side both come back, if both write a bracket.**

    mkdir c; echo 'Þá mælti hn kgr við menn sína.' > c/a.txt
    concord gather c kgr -o k; sed -i 's/▸kgr◂/k(onun)gr/' k
    concord gather c hn -o h;  sed -i 's/▸hn◂/h(an)n/' h
    concord apply c k h

- Right: `Þá mælti h(an)n k(onun)gr við menn sína.` Each sheet makes its edit alone, and the ticket says
  that a row "doesn't come back merely because another of the sheets edits a word near it". NOTES.md
  excepts what may be one addition in two places, but these expand two different abbreviations.
- Seen: `No text was changed. 2 rows came back`, each with "Another row changes this passage
  differently." With `--context 0`, both edits are made.

**4. Many sheets take minutes if the texts are short and have changed.**
- Input: 300 texts of 480 words. Each has the words `orð0` to `orð99` once, shuffled among others. Gather
  a sheet for each of those words, and respell it in every row. Add a line at each end of every text.
  Apply the 100 sheets with `--dry-run`.
- Right: a few seconds. With texts of 520 words it takes 4 s, and with unchanged texts 0.3 s.
- Seen: 154 s, with the right answer. Two sheets of 25,200 rows each take 6 s on texts of 480 words, and
  0.6 s on texts of 520.

**5. A conflicts sheet may be refused beside a sheet that was gathered just after it.** Nothing is lost.
- Input: gather and edit `k`. Add a line to its text, and make that read-only. Run
  `concord apply c k --conflicts x`. Make the text writable, gather `o` for another of its words, and run
  `concord apply c x o`.
- Right: they're applied. README.md says that a conflicts sheet "is made from the texts as its apply left
  them", and no byte has changed since.
- Seen: exit code 2, with `the sheets o and x were made from different versions of a.txt`.

### For the owner to decide

README.md or NOTES.md allows each of these, but they could hurt.

- **An edit can go into a copy of its passage, with no warning.** I respell konungr in `Þá kom Haraldr
  konungr heim ok sat þar um vetrinn`. Meanwhile a colleague changes heim to heima, and quotes the old
  reading further down. Apply respells the quotation, leaves my line alone, and exits with 0. Applying a
  sheet a second time can edit such a quotation too.
- **With `--tei`, a new word can land in the next word's element.** Adding hárfagri after Haraldr in
  `<persName>Haraldr</persName> <choice><sic>kongr</sic><corr>konungr</corr></choice>` gives
  `<corr>hárfagri konungr</corr>`, so it's recorded as part of the correction. No sheet shows that.
- **A line marker can move into a word.** In `fór ok <lb/>kgr heim`, dropping ok and expanding kgr in one
  row gives `fór konu<lb/>ngr heim`, as if the manuscript divided the word.
- **Other edits that a sheet would make alone come back** (the open questions in NOTES.md), though the
  sheets edit different words:
  - In `konungr ok jarl`, one sheet puts a comma after konungr, and another deletes ok and the next space.
  - In `til þess ok kom þá ígegn`, one row writes tilþess and í gegn, and another sheet makes ok og.
  - With `--marker '[*]'`, one sheet types `[` and another `]`. All of that text's edited rows come back.
