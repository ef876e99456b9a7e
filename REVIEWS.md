# Reviews

## 2027-01-09, after "Apply several sheets at once"

**Tried,** with the built program, as root:
- About 70,000 generated texts, plain and TEI, each with three sheets of random edits. They were applied
  in two orders, applied again, and applied after the texts had changed, and so were their conflicts.
  There was no panic, no lost or repeated addition, no ill-formed XML and no effect of order.
- Odd file names, links, pipes, a BOM and control characters; a sheet, a record and a manifest cut short;
  three applies at once; a kill during a commit; one corpus inside another; modes, owners and ACLs.
- A text of 400,000 words, a transcription of 200,000, `--context 100`, and up to 100 sheets.

Not tried: a second user, NFS, or a full disk.

### Bugs, worst first

**1. An undo gives back access that was taken away after the commit.**
- Input: `c/a.txt` has mode 660, and an ACL that lets users 1001 and 1002 read and write it. Gather, edit
  and apply. Take 1002 out of the ACL, which leaves the mode at 660. Run `concord undo c 1`.
- Right: the undo is refused. README.md says that it restores texts "if neither they nor their
  permissions have changed since".
- Seen: `Undid commit 1.`, exit code 0, and 1002 is in the ACL again. Likewise, a text of mode 600 that
  was given from 1001 to 1002 after the commit belongs to 1001 again, with no warning.

**2. A commit can't be undone if one of its texts had the setgid, setuid or sticky bit,** as every text
does after `chmod -R 2775` on a shared folder.

    mkdir c; echo 'Haraldr konungr' > c/a.txt; chmod -R 2775 c
    concord gather c konungr -o s; sed -i 's/▸konungr/▸konungur/' s
    concord apply c s; concord undo c 1

- Right: the commit is undone, since nobody has touched the text. NOTES.md also says that a changed
  file has the old one's permissions.
- Seen: apply silently changes the mode from 2775 to 775. The undo then exits with 2, saying
  `"a.txt" has another mode or group now, so nothing was undone`. It works after `chmod g+s c/a.txt`,
  but nothing tells the user that.

**3. Two sheets that edit different words side by side both come back, if both write a bracket.**

    mkdir c; echo 'Þá mælti hn kgr við menn sína.' > c/a.txt
    concord gather c kgr -o k; sed -i 's/▸kgr◂/k(onun)gr/' k
    concord gather c hn -o h;  sed -i 's/▸hn◂/h(an)n/' h
    concord apply c k h

- Right: `Þá mælti h(an)n k(onun)gr við menn sína.` Each sheet makes its edit alone, and the ticket says
  that a row "doesn't come back merely because another of the sheets edits a word near it". NOTES.md
  excepts what may be one addition in two places, but these expand two different abbreviations.
- Seen: `No text was changed. 2 rows came back`, each with "Another row changes this passage
  differently." With `--context 0`, both edits are made.

**4. Many sheets take minutes if the texts are short and have changed.**
- Input: 300 texts of 480 words. Each has the words `orð0` to `orð99` once, shuffled among others. Gather
  a sheet for each of those words, and respell it in every row. Add a line at each end of every text.
  Apply the 100 sheets with `--dry-run`.
- Right: a few seconds. With texts of 520 words it takes 4 s, and with unchanged texts 0.3 s.
- Seen: 154 s, with the right answer. Two sheets of 25,200 rows each take 6 s on texts of 480 words, and
  0.6 s on texts of 520.

**5. A conflicts sheet may be refused beside a sheet that was gathered just after it.** Nothing is lost.
- Input: gather and edit `k`. Add a line to its text, and make that read-only. Run
  `concord apply c k --conflicts x`. Make the text writable, gather `o` for another of its words, and run
  `concord apply c x o`.
- Right: they're applied. README.md says that a conflicts sheet "is made from the texts as its apply left
  them", and no byte has changed since.
- Seen: exit code 2, with `the sheets o and x were made from different versions of a.txt`.

### For the owner to decide

README.md or NOTES.md allows each of these, but they could hurt.

- **An edit can go into a copy of its passage, with no warning.** I respell konungr in `Þá kom Haraldr
  konungr heim ok sat þar um vetrinn`. Meanwhile a colleague changes heim to heima, and quotes the old
  reading further down. Apply respells the quotation, leaves my line alone, and exits with 0. Applying a
  sheet a second time can edit such a quotation too.
- **With `--tei`, a new word can land in the next word's element.** Adding hárfagri after Haraldr in
  `<persName>Haraldr</persName> <choice><sic>kongr</sic><corr>konungr</corr></choice>` gives
  `<corr>hárfagri konungr</corr>`, so it's recorded as part of the correction. No sheet shows that.
- **A line marker can move into a word.** In `fór ok <lb/>kgr heim`, dropping ok and expanding kgr in one
  row gives `fór konu<lb/>ngr heim`, as if the manuscript divided the word.
- **Other edits that a sheet would make alone come back** (the open questions in NOTES.md), though the
  sheets edit different words:
  - In `konungr ok jarl`, one sheet puts a comma after konungr, and another deletes ok and the next space.
  - In `til þess ok kom þá ígegn`, one row writes tilþess and í gegn, and another sheet makes ok og.
  - With `--marker '[*]'`, one sheet types `[` and another `]`. All of that text's edited rows come back.

## 2027-01-09, a second review of the same code

It looked where the first didn't. That review's bugs aren't fixed yet, and aren't repeated here.

**Tried,** with the built program, as root:
- About 118,000 generated texts with a known answer. Words were moved, swapped, doubled, undoubled, joined
  and split, and each change was made in every row that showed it. One change alone always came out right.
  Changes side by side gave 34 wrong texts, and those that I read were all like bug 1.
- One `sed` over a whole sheet, with `--context` up to 400, and where markup ends up after a rewording.
- A full disk, an I/O error and a kill, injected by strace at the file calls of an apply and an undo, also
  with the one-step exchange refused, as on NFS. Recovery always left all of the texts old, or all new.
- 3,000 applies and undos while another program kept opening a text. Default ACLs, extended attributes,
  immutable files, a 5 GB scan, 2,000 folders with 64 descriptors, and odd XML compared with expat.
- A text of 100,000 words that was rewrapped, respelled, reversed, doubled or emptied after gathering.

Not tried: a second user, or real NFS.

### Bugs, worst first

Each ends with exit code 0 and no warning.

**1. A doubled word that two rows both correct is deleted twice, so it's lost.**

    mkdir c; echo 'Þá kom konungr ok tók við við því, en konungr reið heim.' > c/a.txt
    concord gather c konungr -o s
    sed -i 's/við við/við/; /^1-/s/ok tók/ok þá tók/; /^2-/s/því,/því fé,/' s
    concord apply c s

- Right: `ok þá tók við því fé`, or both rows come back. Both rows show the pair, both leave one við, and
  SPEC.md says that "the same edit made in overlapping excerpts is applied once".
- Seen: `ok þá tók því fé`, with no við at all. It's the same if the rows are in two sheets.
- A word can be added twice too. In the same text with one við, let both rows double it, while row 1 drops
  ok and row 2 drops því. That gives `tók við við við`.

**2. One row's edit lands on the wrong word, if another row drops a word and adds one nearby.**

    mkdir c; echo 'Þá kom konungr Haraldr heim, en konungr sat.' > c/a.txt
    concord gather c konungr -o s
    sed -i '/^1-/s/▸konungr◂ Haraldr/Haraldr hárfagri/; /^2-/s/Haraldr/[Haraldr]/' s
    concord apply c s

- Right: both rows come back, as they do if row 1 says `Haraldr inn hárfagri`. NOTES.md says that a row
  that "drops words in one place and adds words in another" is "contradicted by any edit in between".
- Seen: `Þá kom Haraldr [hárfagri] heim`, so the brackets are around a word that row 2 never showed.
- If row 2 says `konungr vár Haraldr`, the text gets `Haraldr vár hárfagri`. If it says `Haraldr gráfeldr`,
  the rows give him different bynames, and the text gets `Haraldr hárfagri gráfeldr`. If row 1 only swaps
  the two words, row 2's brackets give `Haraldr [konungr]`.

**3. A word that I didn't touch loses its markup to a word that I added.** One row is enough.

    mkdir c; echo '<p>Þá kom konungr <persName>Sigur&#240;r</persName> heim.</p>' > c/a.xml
    concord gather c konungr --tei -o s; sed -i 's/▸konungr◂ Sigurðr/Sigurðr slembir/' s
    concord apply c s

- Right: Sigurðr is still in its `persName`, with its `&#240;`. README.md says that markup keeps its place,
  and that a reference "stays as written unless you change or delete that character". Its one limit is that
  added text may land inside an element.
- Seen: `Þá kom Sigurðr <persName>slembir</persName> heim.` No sheet shows that the name has left its tags.
- Without `--tei`, changing `konungr Har<lb/>aldr` to Haraldr hárfagri gives `Haraldr hárf<lb/>agri`, though
  SPEC.md says that line markers outside the edits stay unchanged.
- A respelled word can be pushed out too. Changing `<persName>Olafr</persName> sva` to konungr Óláfur svá
  gives `<persName>konungr</persName> Óláfur svá`.

### For the owner to decide

- **A comma after a respelled word brings back the rows that respell it.** Change konungr to konungur
  throughout a sheet, and add a comma after it in one row. Every overlapping row that shows that word comes
  back as a contradiction, though they agree on the word, and only one touches the gap. Nothing is lost.
- **An apply can fail after its commit is made, and not say that it was.** If its output goes to a full
  disk (`> /dev/full`), it exits with 101, which README.md doesn't list. If its last sync fails, it exits
  with 2. Either way the texts are changed, and the commit's number isn't printed.
- **A commit's number is used again once it's undone.** After apply, `undo c 1` and another apply, running
  `undo c 1` again from the shell's history takes back the new work. An undo keeps no copy of that.
- **An invisible character ends a word.** With a soft hyphen (U+00AD) in it, konungr isn't found. With a
  zero-width joiner after its t, tok is gathered as ok.
- **Two slow cases.** One sheet over 3,000 texts of 450 words, in which ok has since become og, takes 38 s,
  much as in the first review's bug 4. Gathering a list of 3,000 words from a corpus with 80,000 different
  words takes 23 s, where one word takes 0.5 s.
