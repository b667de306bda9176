# Two Family Trees Joined

This web page lets two members of a clan society join their family trees. They confirm one ancestor in common, and the page works outward through parents, spouses and children, asking whether each pair of records is one person. They end with one tree that remembers whose research supplied every detail. There's no server, and the trees never leave the browser.

## Try it: the MacLeods of Kilmuir

You need Stet, the language that the page is written in, and node 22.15 or later. Stet's pages are experimental, and this one has been tried only in Chromium. In this folder, run:

    stet run --watch

1. Open http://127.0.0.1:8080, and click **The MacLeods of Kilmuir**. A chart shows Morag's 17 people and Calum's 14, all invented.
2. The page asks "Is Morag's Donald also Calum's Dòmhnall?", and calls it a Strong match. It sets the two records side by side, gives evidence such as "+3 The dates of birth fit", and lists the namesakes whom it kept apart, such as his grandfather. Click **Same person**.
3. His parents, wives and children are now proposed. Click **Join 5 strong matches**, and the page says "Joined 5 matches."
4. Click **Same person** for Margaret and Peggy, and again for Mary and Màiri.
5. For Alexander and Sandy, the page says "Nobody can have two birth mothers. Tick the one to keep." Tick **Mary MacKinnon**, and click **Same person**.
6. Catherine and Kate are Doubtful, since "The deaths are at least 80 years apart". Click **Different people**.
7. The page says "The two trees still disagree about 3 things." Click **Settle the conflicts**, tick **2 February 1861**, **25 November 1823** and **Greenock**, and click **Finish**.
8. The page says "Two trees are now one", with 22 people. Click **Download the joined tree**.

You get joined-tree.ged, in GEDCOM, the format that family history programs share. Here is Donald's death in it, where `@S1@` is Morag's research and `@S2@` is Calum's:

    1 DEAT
    2 DATE 2 FEB 1861
    2 PLAC Kilmuir, Skye
    2 SOUR @S1@
    3 PAGE Died: 2 FEB 1861
    2 SOUR @S2@
    3 PAGE Died (set aside): 1863

## Join your own trees

Export each tree as GEDCOM. On the first screen, which **Start over** brings back, choose the two files and click **Compare the trees**. The page suggests an ancestor in common. To match anyone else, click them in the chart and search the other tree. A large tree's chart shows only the nearest relatives of whoever you're looking at, but **People** lists everyone.

The keys Y, N and L answer Same person, Different people and Later. U undoes the last decision, and any other can be undone under **Decisions**. Your work is saved in the browser as you go.

## What's proved

A match is only a link between two records, and the joined tree is worked out from the records and your decisions. What follows is proved for any trees and any decisions, once the files have been read.

**Matches**

- Nobody is their own ancestor. This is checked at every match and every reload. It's proved that no match skips the check, that it catches a loop of any length, and that undoing or settling can't make one.
- Nobody has two birth mothers, or two birth fathers. If earlier decisions have made a pair's mothers different women, the match is refused until you choose one, and she is then the mother.
- Two people in the same tree are never joined, even through a third.
- Two records are joined only if you accepted that very pair: by Same person, by the keyboard, by the button for the Strong matches, or by opening saved work.
- A match is refused only for a reason that's true. For a loop, that's checked each time, before the page reports one.
- Answering or undoing one pair changes no other answer, and settling one thing forgets no other choice. The answer that you just gave is the next to be undone.
- Undoing a match gives each record back just its own facts, notes, spouses and parents. The page forgets only that match, what was settled under it, and the choices about that person's marriages.
- Every parent, spouse and child of a match is proposed, if the two are judged to be possibly one person, neither is joined, and you haven't rejected them. A rejected pair is never proposed.
- Namesakes who are judged a generation apart are never proposed. You can join them by hand, but only after saying yes to a warning.
- A pair is never Strong if it's found to share only a later name, as John Angus and Angus do, or if either record is found to have no given name, or a date of birth that can't be read.
- The button for the Strong matches joins just the pairs that [its rule](#the-button-for-the-strong-matches) gives, so it never chooses between two Strong or Likely proposals for one record. It changes no earlier answer or choice, nor the order in which they're undone.

**Facts and credit**

- A conflict that's found is counted until it's settled, and one about a marriage is counted once.
- Every fact, note, spouse and parent is credited to just those whose tree has it, and none is lost, even if it's set aside. That holds in the download too, where each marriage is in its own couple's family, and each note on a source is there once.
- A marriage belongs to just the couple that its researcher recorded. Two trees' marriages are one only while both partners are joined.
- Both partners have the same version of their marriage, and it's the one that you chose. That choice changes no other marriage.

**Saving and privacy**

- Decisions that are read back as they were saved are always accepted, with the same people joined.
- Nothing is saved or cleared while saved work is being opened. This is checked on every call.
- The page sends nothing over the network.

The claims about the buttons, the warning and the network assume that Stet's runtime behaves as it says.

## What's only tested

- **Reading a file** is only tested, and it has [known limits](#known-limits).
- **Judging a match** is only tested, so a Strong match can still be two brothers. That covers which words are names, which dates can be read, who could be one person or is a generation apart, and which versions conflict. It also covers the order of proposals, and the search of both trees with the rivals that it proposes.
- **What you see and press** is only tested: the panels, the chart, which pair was on the screen, and what was ticked or put off. So are the order in which the button joins its pairs, and that a double click is one press.
- **The download,** apart from its credit, is only tested: its text, that it gives the kept version of each fact, names each relative rightly, puts each child in the right family, and gives a couple just one family.
- **Saving** is only tested: writing to the browser, reading back, and sharing between tabs.
- **The page would stop** if its check on loops or on saving caught a mistake of its own. That this never happens is only tested.

The download, the proposals and saving are tested on generated trees and decisions. The largest trees tested have 10,000 people each, either with 800 letters of notes apiece or all married and buried. The screen that's shown while saved work opens, and the question before leaving in the middle of a save, have been tried only by hand. No file has been tried with another family history program, in either direction.

## The other rules

### Proposals and decisions

- Before the first match, and whenever there's no relative left to follow, the page proposes the best five pairs from a search of both trees. That search pairs people by first names alone.
- A pair has one decision. Joining a rejected pair replaces the rejection, so undoing that match leaves the pair open.
- Ticks on a pair that isn't yet joined, and the order that Later gives, last until a reload.
- Duplicates within one tree can't be merged, even by hand. Mend those in the program that the tree came from.

### The button for the Strong matches

Once an ancestor is confirmed, and there are two or more Strong matches to join, the Matches panel has a button that joins them all. It has no key, and asks nothing first. Each pair is joined as if by Same person, in the order proposed and with its ticks, and is a decision of its own. Whatever they bring up, or make Strong, waits for the next press. Three kinds of pair are left as they were, with their ticks:

- **A pair that has a rival** isn't joined or counted, since families often reused a name. A rival is another Strong or Likely proposal for either record, even one that's put off, but not a Doubtful or rejected one. So when the search offers a Strong pair, it also offers the rivals that it found, unless that pair is already held back as a better Strong pair's rival.
- **A pair that was put off with Later** isn't joined or counted until a reload, even if it was put off as a first ancestor, or has since been answered and undone.
- **A pair that Same person would refuse** is passed over, so the page may join fewer than the button said.

Every panel then says how many were joined, until the next Same person, Different people, Later or undo, or a decision in another tab. A tick or a settled conflict leaves that showing. A question that you picked stays on the screen, unless the button has joined either of its records.

### Names

- Two records share a given name if the first of either is among the other's, in any form, so "Angus" is proposed for "John Angus". Initials, and the titles in rules/name_forms.stet, aren't later names. A later name weighs 1 where a first name weighs 2, and counts for relatives and namesakes too.
- "Unknown", "Living" and "Private" count as no name, as the given name or the surname, in capitals or not, and in brackets too. Such a word is still shown and downloaded, unless the other record has a real name. A bare title, such as "Mrs", isn't a given name either.

### Dates of birth

- The date is from the first birth that has a date, and the birthplace from the first that has a place. One that's marked as disproven, by `_PROOF` or `STAT`, doesn't count. Baptisms and deaths go the same way, and the rest are notes.
- With no date of birth, the page goes by the baptism. It does so too for a birth that's only "before" or "after" a date, if some of the year up to the baptism fits it. If the baptism is vague as well, the page goes by the time that both allow.
- With no close date, the page goes by deaths, burials, marriages and relatives, and takes a person to have been 14 to 80 at each marriage.
- Two people are a generation apart if their births are at least 15 years apart.
- If a date of birth can't be read, the evidence says so, and not even a baptism can make the pair Strong. A baptism that can't be read doesn't stop a pair being Strong.

### Marriages and burials

- A burial, a place of baptism and a marriage are credited, compared, settled and downloaded like a birth. Only the first burial or marriage that has a date or a place counts. The others are notes, as are cremations, banns, divorces, and a marriage with only one partner.
- The question about a couple's first partner doesn't show their marriages, though their own details do. The question about the second shows the two versions side by side.
- A conflict about a marriage is listed under both names, and each marriage is settled separately. Undoing either partner's match forgets even the ticks about it.
- A burial stands in for a date of death that's missing or can't be read, in a person's years and in the evidence, where it means the month up to the burial. It's never shown or downloaded as Died.
- Marriage dates are evidence where the spouses are joined or similar, and the best counts in favor as dates of death do. If the spouses are joined and any two marriages are over three whole years apart, that weighs −2, and the match is at best Likely.
- Being dead before the other record's marriage, or before its child's birth, weighs −6, and the two don't add up.
- The places of a baptism, a burial and a marriage aren't evidence.

### Parents and step-parents

- A step, foster, adoptive or disproven parent isn't a birth parent, and becomes a note such as "Brought up by Hugh Ross".
- A mark about a parent counts the same in the child's record as in the family's, and "Unknown" is no mark. A mark about one parent outranks a mark about both, so a `Natural` mother is the mother though the child is `adopted`. Otherwise, the mark that says it wasn't by birth counts. A disproven link stays a note, even beside "Natural".
- A step mark holds for that child in every family of its own file. One on a couple doesn't say which is the step-parent, so it doesn't follow either into a family without the other.
- Each child of a family that names no parents has a note of the others, such as "Brothers and sisters: Angus MacLeod, Effie MacLeod", apart from any child whose link is disproven. No parents are invented, so nobody is proposed through such a family.
- While a joined person's records name two mothers, or two fathers, who haven't been matched or chosen between, that person has neither, and both are drawn dotted. A parent who was set aside still counts when looking for a loop, so that the choice can always be changed.

### Two versions of a fact

- Where two versions only differ, as "about 1791" and "12 March 1790" do, the fuller is kept unless you tick the other. If neither is fuller, as with two spellings, the first tree's is kept unless you tick the other.
- Until a conflict is settled, the first tree's version is shown and downloaded, with the other marked as in conflict.
- "About" means three years each way, and so does an estimated, calculated or doubted date. Two such dates fit if they overlap, and one is fuller only if it lies within the other.
- Places are compared between their commas, so "Kilmuir, Skye" fits "Skye" and "New Glasgow" conflicts with "Glasgow". Words such as "Isle", "Parish" and "County" are ignored. The page has no map, so "Inverness, Cape Breton" fits "Inverness".

### Files, notes and sources

- A file may be in UTF-8, in UTF-16 with a byte order mark, or in ANSEL, MACINTOSH or IBMPC if its header says so. Anything else is read as Windows-1252.
- By-names, ages, notes, citations and other details that have no field become notes. A family's go to both partners, or to the children if it names neither. Pictures are left out, and so is a program's own bookkeeping, which gedcom/notes.stet lists.
- A citation gives its source's title, author and publisher, and then its own page and transcript, with no part twice. Two that read the same are one citation. A source with none of those three names goes by its label and a checksum of its file, so that it isn't taken for the other researcher's.
- A source's own transcripts, notes, repositories and call numbers are only in the download, as notes that name the source and who supplied them. A source that nothing cites is left out, and of a repository only the name is kept.
- GEDCOM names a child's two parents as a couple, so the download does too. Where neither tree has them as one, a note on the family says so.
- An @ in text is shown once and downloaded twice, as GEDCOM 5.5.1 asks. A date's calendar, as in `@#DJULIAN@`, isn't text.

### Saved work

- The work is saved in the browser's database, and a second tab follows the first. If the browser refuses to save, the page says so. It asks before you leave whenever an answer isn't yet on the disk.
- If two tabs answer before either has heard of the other, the work that has gone further is kept, or either if they're level. Joining the Strong matches counts as one step. Every tab then warns, even after a reload, until that's dismissed.
- Work that an earlier version of the page saved moves into the database at the next answer, and its old copy is removed once the new one is on the disk.
- Saved work keeps its trees as they were first read, even if an earlier version read marriages and burials as notes, or a stepfather as the father. To have them read afresh, start over.

## Known limits

**Matching**

- Two brothers or sisters can be a Strong match if each tree has just one of them. That happens with Robina and Rosina, Major John and Major Angus, John Angus and John Murdo, Norman II and Norman III, or a child who died and the next to get his name.
- Only a proposal is a rival. So a namesake in another family holds nothing back while there are relatives to follow, and the search weighs each person against only the three nearest in age.
- A man with no dates can be proposed as his own wife's son, and joined to him with no objection.
- A baptism is always taken for an infant's, so a man who was baptized as an adult may never be proposed.
- Dates such as `04/05/1814`, `Bet. 1813-1815` and `Q2 1814` can't be read. Only for a birth does the evidence say so, or the match stop being Strong.

**Conflicts**

- Donald II and Donald III raise no conflict, and nor do Prince Edward Island and Prince Edward County. "After 1841" and "after 1851" do, though both can be true.
- With thousands of conflicts, their panel takes seconds to open and to answer.

**Reading a file**

- A burial or a marriage that's marked as disproven still counts, if it's the first to have a date or a place.
- A damaged file loads with no warning. One that's cut off loses its links, two that are pasted together can swap parents, and a note that runs on with no `CONT` loses its end.
- UTF-16 with no byte order mark isn't read, and the page says that nobody was found.
- Some details are lost: a source that's cited by a shared note, a citation's date, web address and rating, and an unknown tag that only says `Y`, such as `_STILLBORN Y`. So is a detail under a name whose text happens to contain it, such as the title "Col" under Colin.
- A marriage that's written in a person's own record, and not in a family's, is lost if it's their first and gives only a date or a place.
- A name with no slashes is all given name. A suffix goes before the surname, so `John /MacLeod/ Jr.` becomes "John Jr. MacLeod".
- A `FAMC` under a birth isn't read. If a child is in two unmarked families, the first in the file gives the parents, with a warning.
- A child who's marked as adopted by both parents has neither as a birth parent, even if the adoption names only one, unless the other is marked as natural.
- A step mark doesn't reach the other researcher's file. If that has a stepfather as the father, he's the father in the joined tree, credited to them.
- Two partners who are both `HUSB` aren't linked, and lose their marriage with no warning.

**The download**

- The order of children and of marriages isn't kept.
- Two partners with no sex and no children may change places as husband and wife.
- Someone whose parents are still in question is linked to neither, with no warning.

## The code

    stet test       # runs the tests
    stet prove      # proves the claims
    stet release    # writes the site to site/dist

| In site/src | What it holds |
|-|-|
| app.stet | The page, and the claims about its buttons, the warning and the network. |
| rules/ | Records, matches, decisions and the joined tree, with their claims. Start at merge.stet. marriages.stet has the rules for couples, and names.stet, dates.stet and phrases.stet compare two versions. |
| evidence/ | clues.stet weighs a match, proposals.stet picks those to offer, and strong_matches.stet is the button's rule. conflicts.stet says what two records disagree about. |
| gedcom/ | reader.stet reads a file. For it, events.stet says which line supplies a fact, families.stet who's in a family, and ties.stet who's a birth parent, and notes.stet keeps the rest. writer.stet writes the download, and credit.stet says what that has to credit. |
| chart/ | The layout of the cards and lines. |
| state/, views/ | The page's vars, and what it draws. saving.stet keeps the work in the browser. |
| page_tests/ | Tests that follow a rule from two files to the page and the download, by subject. readme.tests follows the example above. Other tests are beside their code, and the largest trees are in app.tests. |
| helpers/ | What the tests share. files.tests builds GEDCOM, and steps.tests works the page. |

The page uses Stet's look, data table, tabs, dialog, combobox, shortcuts, uploads, icons, gestures and zoom buttons. It leaves these parts:

- **zoomable's frame,** which fits one picture of a fixed size. This chart changes size at each match and glides to the next, so it uses extra/gestures directly.
- **tree_view,** since a person has two parents and an outline's row has one.
- **diff_view, and data_table for the two records side by side,** since those rows are choices to make, and not text to compare or data to sort.
- **panes,** since the chart zooms to fit and the panel has one useful width.
- **toasts,** since Undo is always in the header, and the number of matches joined has to stay until the next answer.
