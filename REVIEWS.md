# Reviews

## 2027-01-09, at 4cfde81

I read the code, and tried the released page in Chromium: some 25 small pairs of files, both examples and their downloads loaded again, two tabs, double clicks and a phone's width. In 69 random sessions of matches, ticks and undos, no download had a loop, two mothers, a lost record or two records from one tree joined, and each was the same after a reload. With 10,000 people a side, a press of the Strong button joined 4,332 in a second. I saw no panic, and no proved rule broken. I didn't try a full disk, or files from a real family history program.

### Bugs, worst first

Ann's tree is the first and Neil's is the second. Both have Donald MacLeod, born 12 March 1790, and he's joined first.

1. **A dead infant is joined to the brother who got his name, with no conflict or warning.**
   - Input: in both trees Donald's wife is Mary MacKinnon, born 9 June 1793. Ann gives them John, born 1816 and died 1817, and then John, born `ABT 1819`. Neil has just John, born `ABT 1819`, a crofter who died in Canada at no known date. Press "Join 3 strong matches".
   - Right: Neil's John is Ann's second, whose date is the very same, or else the members are asked. SPEC.md says that approximate dates are weighed. The ticket has the button follow the order proposed, but nothing puts the worse fit first.
   - Seen: "Joined 2 matches.", Conflicts 0, and "Two trees are now one". The download has a crofter who was born in 1816 and died in Canada in 1817. Likewise, if both trees have Johns born `ABT 1816` and `ABT 1819`, but list them in opposite orders, then once Mary is joined too, the button joins each to his brother.
2. **A stepfather becomes the birth father.**
   - Input: Donald's own record has `1 FAMC @F2@`, `2 _FREL stepchild` and `2 _MREL birth`. F2's husband is Hugh Ross. As I recall, that's how Gramps writes a step-parent.
   - Right: no father, and the note "Brought up by Hugh Ross", which is what the same two lines give under the family's `CHIL`. README.md says that foster and adoptive parents become notes.
   - Seen: Hugh is Donald's father on the page and in the download, with no warning, and "stepchild" is nowhere. If the birth family comes later in the file, the true father is the link that's left out.
3. **Brothers whose parents are unknown become strangers.**
   - Input: Ann has Donald and Angus as the two `CHIL` of a family with no `HUSB` or `WIFE`, and each has its `FAMC`.
   - Right: the download still has them as brothers, or at least says so in a note. SPEC.md has the tree remember every detail, and README.md doesn't list this as left out.
   - Seen: no warning, and the download has no family and no note. Nothing connects the two.
4. **A damaged file loads as if it were whole.**
   - Input: Donald, Mary and their son John, each with a `FAMS` or `FAMC` for F1, in a file that's cut off just before `0 @F1@ FAM`.
   - Right: a refusal or a warning, as for other links that are left out. The file has no `TRLR`, and three links to a family that isn't there.
   - Seen: "Ann.ged: 3 people", then "Two trees are now one", and a download with no links at all. Two other kinds of damage also pass in silence. In two exports pasted into one file, with the same labels, John gets the other export's parents. And a note that runs on to a line with no `CONT` loses the rest of its text.
5. **A shared note loses its source.**
   - Input: Donald has `1 NOTE @N1@`. The record `0 @N1@ NOTE He was a piper.` has `1 SOUR @S1@` and `2 PAGE p. 41`, and S1 is titled "Kirk Session minutes".
   - Right: "Source: Kirk Session minutes, p. 41", as when that note is written in Donald's own record. README.md says that every note and source under a person is kept.
   - Seen: the note arrives, but its source and page are neither on the page nor in the download.
6. **Numbered namesakes raise no conflict.**
   - Input: `Donald /MacLeod/ II` against `Donald /MacLeod/ III`, or `4th of Talisker` against `5th of Talisker`. Both are born `ABT 1790`.
   - Right: a conflict about the name, as `IV` against `V` gives. The number is what tells two such men apart.
   - Seen: Conflicts 0, and Ann's number is kept. Sons named Norman II and Norman III, born `ABT 1816` and `ABT 1820` to joined parents, are Strong, and the button joins them with no conflict.
7. **A birth mother is lost when her husband adopts her child.**
   - Input: Donald has `1 FAMC @F2@` with `2 PEDI adopted`, and `1 ADOP`, `2 FAMC @F2@`, `3 ADOP HUSB`. F2's `CHIL` line has `2 _FREL Adopted` and `2 _MREL Natural`.
   - Right: the wife, Ann Beaton, is his mother. The file says twice that only the husband adopted him.
   - Seen: he has no mother, and the note "Brought up by Ann Beaton".
8. **Some small details vanish,** though README.md says that whatever has no field becomes a note, under any tag.
   - `1 _STILLBORN Y` and `1 _NMAR Y` leave no trace.
   - Nor does `2 NPFX Col` under `Colin /Campbell/`, or `2 _MARNM Donald` under `Mary /MacDonald/`. Under John Campbell and Mary Ross, they're kept.
9. **A wife is downloaded as the husband.** Effie Ross and then Angus Munro have no `SEX` and no children, and are a family's `WIFE` and `HUSB`. They should stay so, but the download has Effie as `HUSB` and Angus as `WIFE`.

### For the owner to decide

- **Should the button leave a record that has two Strong matches for you to answer?** README.md says that it takes the first. That's what keeps bug 1 out of sight.
- **Should these be Strong?** With both parents joined, the button joined each of them:
  - John Angus, born 3 May 1816, and John Murdo, born 9 January 1820. That raised two conflicts.
  - John, born 1816 and dead before 1819, and John, born 1819. That raised one.
  - A child with no given name or sex, born about 1816 and noted as stillborn, and Angus, a crofter born in 1818. That raised none.
- **Should a baptism always be taken for an infant's?** Ann's John was born in 1816 and baptized on 4 May 1840, and Neil's has only that baptism. They're never proposed, so "Two trees are now one" leaves Donald with both.
- **Should a citation keep its date, web address and rating** (`DATE`, `WWW` and `QUAY`)? They're dropped without a word.
- **Should UTF-16 with no byte order mark be read?** The page says that nobody was found in it.
- **Is the Conflicts panel quick enough,** now that the button can fill it in seconds? With 2,573 conflicts it took 4 s to open, and 1.6 s for each choice.

## 2027-01-09, at b691a6e

A second look at the same code, where the review above didn't go. Its bugs aren't repeated here. I tried the released page in Chromium with some 30 small pairs of files, on hidden names, repeated events, forms of dates and names, and the order of a family.

These held up: storage that's full from the start or fills later, a tab that's frozen or reached by Back, a held Enter, and the end of 301 decisions on a phone. So did trees in which half the men share three names: 10,000 a side were joined to the last person, and 25,000 a side were compared in 3 s. In 30 random sessions on tangled trees, with marriages between close kin and matches made by hand, I saw no panic. I saw no proved rule broken. I filled the storage by lowering Chromium's quota, and not the disk, and I too had no files from a real family history program.

### Bugs, worst first

Ann's tree is the first and Neil's is the second. In 1, 2, 5 and 9, both have Donald MacLeod, born 12 March 1790, his wife Mary MacKinnon, born 9 June 1793, and their daughter Flora, born 1818. Donald and Mary are joined by Same person, and "the button" is then "Join 2 strong matches", for Flora and the child described.

1. **Two people called "Living" are a Strong match.** Exports often put that, or "Private", in place of a living person's name, and drop the dates.
   - Input: the family is a century later. Each tree gives Donald a son, `Living /MacLeod/`, who has a son, `Living /MacLeod/`. They might be Ann's father and Neil's, who are brothers. Press the button.
   - Right: a hidden name is no evidence, as "Unknown" isn't, so the members are asked. Nothing says that these are one man.
   - Seen: Strong, with "+2 The same given name" and "+1 A similar child: Living". They're joined with Conflicts 0, and their sons are proposed next. A son, wife and child who are all `Private` are Strong too. But "Living" is never proposed for a son whom the other tree names.
2. **Namesakes born 19 years apart are joined by the button, though both files give the dates.**
   - Input: each tree has a son John with two births. The first is `1 BIRT`, `2 PLAC Kilmuir`. The second has `2 DATE 4 MAY 1814` for Ann and `2 DATE 7 JUN 1833` for Neil.
   - Right: they're never proposed, as when the date and place are under one `BIRT`. SPEC.md keeps namesakes in different generations apart.
   - Seen: Strong, then Conflicts 0 and "Two trees are now one". The download has one John with no date of birth, and both dates as notes.
   - Likewise if each is born in Kilmuir `BEF` that day and has a `CHR` on it. The pair is Strong and the evidence doesn't mention the baptisms, though two conflicts are raised. With the baptisms alone, they're never proposed.
3. **A man is joined to his own wife's son, with no objection.**
   - Input: both trees have Mary, as above, John, born 1835, and John's father Donald MacLeod, who has no dates. Ann's Donald is Mary's husband. Neil's is Mary's son, and his John has no mother. Press Same person for Mary, John and Donald, as they're proposed.
   - Right: a warning, or at least evidence against. Once the Marys are joined, the two Donalds are a generation apart, and SPEC.md uses relatives to keep such namesakes apart.
   - Seen: "Likely match", with all its evidence in favor, then Conflicts 0 and "Two trees are now one". In the download Donald is both the son and the husband of Mary.
4. **The order of children and of marriages is lost.** Where there are no dates, that's the only record of who was the eldest son or the first wife.
   - Input: Ann's file has records for Angus, John and Norman, in that order and undated. Their family's `CHIL` lines are Norman, John, Angus. Or Donald's `FAMS` lines and families give Mary and then Effie, but Effie's record is first in the file.
   - Right: the download keeps Ann's order, which in GEDCOM is the order of birth or of marriage. README.md doesn't list it as left out.
   - Seen: the download has Angus, John, Norman, and Effie before Mary, though Neil has none of these people.
5. **Brothers or sisters with different names are Strong, and the button joins them.**
   - Input: `Robina`, born `ABT 1816`, and `Rosina`, born `ABT 1821`. Or `Major John`, born 1816, and `Major Angus`, born 1819.
   - Right: the members are asked, at most. `Capt. John` and `Capt. Angus` are never proposed.
   - Seen: the sisters become Robina, with Conflicts 0. The brothers get "+2 The same first name", and are joined with two conflicts.
6. **The birth father is dropped for another man, though the file says which is which.**
   - Input: Donald has `2 FAMC @F2@` under his `BIRT`, which is how GEDCOM names the family of birth. Then he has `1 FAMC @F2@` and `1 FAMC @F1@`, with no `PEDI`. F1, with Hugh Ross, is earlier in the file than F2, with Norman MacLeod.
   - Right: Norman is the father.
   - Seen: Hugh is the father in the download, and Norman is only a note. The page does say "1 link left out", because "Hugh Ross is listed first".
7. **Names are garbled.**
   - Input: Ann has `1 NAME Donald MacLeod` with no slashes, and `2 GIVN Donald` and `2 SURN MacLeod` under it. Join him to Neil's `Donald /MacLeod/`. She also has `Norman /MacLeod/ of Talisker` and `John /MacLeod/ Jr.`, who aren't joined.
   - Right: Donald MacLeod, Norman MacLeod of Talisker and John MacLeod Jr.
   - Seen: the download has `Donald MacLeod /MacLeod/`, with no conflict, `Norman of Talisker /MacLeod/` and `John Jr. /MacLeod/`. The page too says "Norman of Talisker MacLeod".
8. **A couple who are both `HUSB` lose their marriage.**
   - Input: a family has two `HUSB` lines, for Angus Ross and John MacLeod, and a `MARR` in 2015. Each man has its `FAMS`.
   - Right: they're spouses, or the page warns of a link left out, as it does of others.
   - Seen: no warning. In the download Angus has the note "Married: 2015", to nobody, and John has nothing.
9. **Two different places raise no conflict.**
   - Input: John, born 1816, died in `Prince Edward Island, Canada` for Ann, and in `Prince Edward County, Ontario, Canada` for Neil.
   - Right: a conflict. README.md compares places between their commas, and neither has the other's first part.
   - Seen: no conflict about the place, and the download has him dying in Ontario.

### For the owner to decide

- **Should the page say when it can't read a date?** Johns born in Kilmuir on `04/05/1814` and `07/06/1833` are Strong, and the button joins them, with one conflict. `Bet. 1813-1815` against `Bet. 1832-1834`, and `Q2 1814` against `Q2 1833`, are Strong too.
- **Should a birth that's marked as disproven be the one that counts?** With 1816 and `2 _PROOF disproven`, and then 1833 and `2 _PROOF proven`, the download's birth is 1816. Both are notes as well.
- **Should Download warn while parents are in question?** If both trees give Donald the same parents and only he is joined, it's offered with Conflicts 0, and the file links him to neither parent. README.md says that he has neither, but the page doesn't say so as you download.
- **Should Later outlast a reload,** now that there's a button? README.md says that it doesn't. After a reload, "Join 2 strong matches" is "Join 3" again, and includes the pair that the members doubted.
- **Should `AFT 1841` and `AFT 1851` conflict?** They do, as dates of death, though both can be true.
