# Reviews

## 2027-01-09, at 4cfde81

I read the code, and tried the released page in Chromium: some 25 small pairs of files, both examples and their downloads loaded again, two tabs, double clicks and a phone's width. In 69 random sessions of matches, ticks and undos, no download had a loop, two mothers, a lost record or two records from one tree joined, and each was the same after a reload. With 10,000 people a side, a press of the Strong button joined 4,332 in a second. I saw no panic, and no proved rule broken. I didn't try a full disk, or files from a real family history program.

### Bugs, worst first

Ann's tree is the first and Neil's is the second. Both have Donald MacLeod, born 12 March 1790, and he's joined first.

1. **A dead infant is joined to the brother who got his name, with no conflict or warning.**
   - Input: in both trees Donald's wife is Mary MacKinnon, born 9 June 1793. Ann gives them John, born 1816 and died 1817, and then John, born `ABT 1819`. Neil has just John, born `ABT 1819`, a crofter who died in Canada at no known date. Press "Join 3 strong matches".
   - Right: Neil's John is Ann's second, whose date is the very same, or else the members are asked. SPEC.md says that approximate dates are weighed. The ticket has the button follow the order proposed, but nothing puts the worse fit first.
   - Seen: "Joined 2 matches.", Conflicts 0, and "Two trees are now one". The download has a crofter who was born in 1816 and died in Canada in 1817. Likewise, if both trees have Johns born `ABT 1816` and `ABT 1819`, but list them in opposite orders, then once Mary is joined too, the button joins each to his brother.
2. **A stepfather becomes the birth father.**
   - Input: Donald's own record has `1 FAMC @F2@`, `2 _FREL stepchild` and `2 _MREL birth`. F2's husband is Hugh Ross. As I recall, that's how Gramps writes a step-parent.
   - Right: no father, and the note "Brought up by Hugh Ross", which is what the same two lines give under the family's `CHIL`. README.md says that foster and adoptive parents become notes.
   - Seen: Hugh is Donald's father on the page and in the download, with no warning, and "stepchild" is nowhere. If the birth family comes later in the file, the true father is the link that's left out.
3. **Brothers whose parents are unknown become strangers.**
   - Input: Ann has Donald and Angus as the two `CHIL` of a family with no `HUSB` or `WIFE`, and each has its `FAMC`.
   - Right: the download still has them as brothers, or at least says so in a note. SPEC.md has the tree remember every detail, and README.md doesn't list this as left out.
   - Seen: no warning, and the download has no family and no note. Nothing connects the two.
4. **A damaged file loads as if it were whole.**
   - Input: Donald, Mary and their son John, each with a `FAMS` or `FAMC` for F1, in a file that's cut off just before `0 @F1@ FAM`.
   - Right: a refusal or a warning, as for other links that are left out. The file has no `TRLR`, and three links to a family that isn't there.
   - Seen: "Ann.ged: 3 people", then "Two trees are now one", and a download with no links at all. Two other kinds of damage also pass in silence. In two exports pasted into one file, with the same labels, John gets the other export's parents. And a note that runs on to a line with no `CONT` loses the rest of its text.
5. **A shared note loses its source.**
   - Input: Donald has `1 NOTE @N1@`. The record `0 @N1@ NOTE He was a piper.` has `1 SOUR @S1@` and `2 PAGE p. 41`, and S1 is titled "Kirk Session minutes".
   - Right: "Source: Kirk Session minutes, p. 41", as when that note is written in Donald's own record. README.md says that every note and source under a person is kept.
   - Seen: the note arrives, but its source and page are neither on the page nor in the download.
6. **Numbered namesakes raise no conflict.**
   - Input: `Donald /MacLeod/ II` against `Donald /MacLeod/ III`, or `4th of Talisker` against `5th of Talisker`. Both are born `ABT 1790`.
   - Right: a conflict about the name, as `IV` against `V` gives. The number is what tells two such men apart.
   - Seen: Conflicts 0, and Ann's number is kept. Sons named Norman II and Norman III, born `ABT 1816` and `ABT 1820` to joined parents, are Strong, and the button joins them with no conflict.
7. **A birth mother is lost when her husband adopts her child.**
   - Input: Donald has `1 FAMC @F2@` with `2 PEDI adopted`, and `1 ADOP`, `2 FAMC @F2@`, `3 ADOP HUSB`. F2's `CHIL` line has `2 _FREL Adopted` and `2 _MREL Natural`.
   - Right: the wife, Ann Beaton, is his mother. The file says twice that only the husband adopted him.
   - Seen: he has no mother, and the note "Brought up by Ann Beaton".
8. **Some small details vanish,** though README.md says that whatever has no field becomes a note, under any tag.
   - `1 _STILLBORN Y` and `1 _NMAR Y` leave no trace.
   - Nor does `2 NPFX Col` under `Colin /Campbell/`, or `2 _MARNM Donald` under `Mary /MacDonald/`. Under John Campbell and Mary Ross, they're kept.
9. **A wife is downloaded as the husband.** Effie Ross and then Angus Munro have no `SEX` and no children, and are a family's `WIFE` and `HUSB`. They should stay so, but the download has Effie as `HUSB` and Angus as `WIFE`.

### For the owner to decide

- **Should the button leave a record that has two Strong matches for you to answer?** README.md says that it takes the first. That's what keeps bug 1 out of sight.
- **Should these be Strong?** With both parents joined, the button joined each of them:
  - John Angus, born 3 May 1816, and John Murdo, born 9 January 1820. That raised two conflicts.
  - John, born 1816 and dead before 1819, and John, born 1819. That raised one.
  - A child with no given name or sex, born about 1816 and noted as stillborn, and Angus, a crofter born in 1818. That raised none.
- **Should a baptism always be taken for an infant's?** Ann's John was born in 1816 and baptized on 4 May 1840, and Neil's has only that baptism. They're never proposed, so "Two trees are now one" leaves Donald with both.
- **Should a citation keep its date, web address and rating** (`DATE`, `WWW` and `QUAY`)? They're dropped without a word.
- **Should UTF-16 with no byte order mark be read?** The page says that nobody was found in it.
- **Is the Conflicts panel quick enough,** now that the button can fill it in seconds? With 2,573 conflicts it took 4 s to open, and 1.6 s for each choice.
