# Two Family Trees Joined

A web page on which two members of a clan society join their family trees, outward from one shared ancestor. It has no server, and the trees never leave the browser. It's written in Stet, whose pages are experimental, and it has been tried only in Chromium.

    stet run --watch    # serves it at http://127.0.0.1:8080
    stet test           # runs the tests
    stet prove          # proves the claims
    stet release        # writes the site to site/dist

## Using it

1. Load two GEDCOM files, or try a pair of invented trees.
2. Confirm one ancestor in common. The page suggests some. To match anyone else, click them and search the other tree.
3. Accept (Y), reject (N) or put off (L) each parent, spouse and child that it proposes. Each comes with its evidence, and with the namesakes whom it kept apart. One button joins all the Strong matches.
4. Settle the facts that conflict. Where two versions only differ, as "about 1791" and "12 March 1790" do, the fuller is kept unless you tick the other.
5. Download the joined tree as GEDCOM, in which every fact, note and link carries its researcher.

Any decision can be undone under Decisions, and U undoes the last. The work is saved in the browser's database as you go, and a second tab follows the first. If the browser refuses to save, the page says so. It asks before you leave whenever an answer isn't yet on the disk.

## Joining the Strong matches

Once an ancestor is confirmed, and two or more Strong matches are proposed, the Matches panel has a button that joins them all. It has no key, and asks nothing first. Each pair is joined as if by Same person, in the order proposed and with its ticks, and is a decision of its own. Whatever they bring up, or make Strong, waits for the next press.

- **A pair that has a rival is left out,** and isn't counted, since families often reused a name. A rival is another Strong or Likely proposal for either record, even one that's put off. The pair keeps its strength and its ticks. A Doubtful or rejected rival holds nothing back.
- **With no relative left to follow, the page proposes the best five pairs from its search,** and also the rivals that the search found for any of them that's Strong.
- **A pair that was put off with Later is left out,** and isn't counted. That lasts until a reload, even if it was put off as a first ancestor, or has since been answered and undone.
- **A pair that Same person would refuse is passed over,** and keeps its ticks, and the rest are still joined. So the page may join fewer than the button said.
- **The page says how many it joined,** in every panel, until the next Same person, Different people, Later or undo, or a decision in another tab. A tick or a settled conflict leaves that showing.
- A question that you picked stays on the screen, unless the button has joined either of its records.

## Names and births

- **"Living" and "Private" count as no name,** as "Unknown" does: as the given name or the surname, in capitals or not, and in brackets too. Such a word is still shown and downloaded, unless the other record has a real name.
- **A pair in which either record has no given name is never Strong.** A bare title, such as "Mrs", isn't a given name.
- **The date of birth is from the first birth that has a date,** and the birthplace from the first that has a place. One that's marked as disproven, by `_PROOF` or `STAT`, doesn't count. Baptisms and deaths go the same way, and the rest are notes.
- **A birth that's only "before" or "after" a date is weighed by the baptism,** if some of the year up to the baptism fits it. If the baptism is vague too, the match goes by the time that both allow.
- **Where a date of birth can't be read, the evidence says so,** and the pair is never Strong, even if there's a baptism to go by. A baptism that can't be read doesn't stop a pair being Strong.

## Parents, brothers and sisters

A step, foster, adoptive or disproven parent is a note, such as "Brought up by Hugh Ross", and isn't a birth parent.

- **A mark about a parent counts the same in the child's record as in the family's.** Of two that disagree, the one that says it wasn't by birth counts.
- **A mark about one parent outranks a mark about both,** so a `Natural` mother is the mother though the child is `adopted`. "Unknown" is no mark. A link that's been disproven stays a note, even beside "Natural".
- **Nobody whom a file marks as a step-parent is read as that child's birth parent,** even from another family in that file. A mark on a couple doesn't say which is the step-parent, so it doesn't follow either into a family without the other.
- **Each child of a family that names no parents has a note of the others,** such as "Brothers and sisters: Angus MacLeod, Effie MacLeod", apart from any child whose link is disproven. No parents are invented, so nobody is proposed through such a family.

## Marriages and burials

A person's burial and place of baptism, and a couple's marriage, are facts that are credited, compared, settled and downloaded like a birth. Only the first burial or marriage in the file that has a date or a place counts. The others are notes, as are cremations, banns, divorces, and a marriage with only one partner.

- **A marriage belongs to just the couple that its researcher recorded,** and both partners show the same version. Two trees' marriages become one only when both partners are joined, so the question about the second partner shows them side by side.
- **A conflict about a marriage is listed once,** under both names, and each marriage is settled separately. Undoing either partner's match forgets what was chosen about the marriage, even as ticks, and none of the other partner's other choices.
- **A burial stands in for a date of death** that's missing or can't be read, in a person's years and in the evidence, where it means the month up to the burial. It's never shown or downloaded as Died.
- **Marriage dates are evidence** where the spouses are joined or similar. The best marriage counts in favor, as dates of death do. If the spouses are joined and any two marriages are over three whole years apart, that weighs −2, and the match is at best Likely.
- **Being dead before the other record's marriage** weighs −6, as being dead before its child's birth does, and the two don't add up.
- **Someone with no close date of birth** is taken to have been 14 to 80 at each marriage.
- The places of a baptism, a burial and a marriage aren't evidence.

## The rules, and what's proved

A match is only a link between two records. The joined tree is worked out from the records and the decisions, and is never stored.

The proofs hold for any trees and any decisions, but they leave three gaps:

- **They begin once a file has been read.** Reading it is only tested, and a few links and details are lost or misread there. Those that are known are under Known limits.
- **They don't say that a match is right.** Weighing names, dates and relatives is only tested. That's what decides whether a pair is Strong, could be one person or is a generation apart, and whether two versions conflict. A Strong match can still be two brothers.
- **They stop short of what you see.** What the page shows is only tested, and so is the text that it saves or downloads. So is the step from your click or key to the rules: which pair was on the screen, what was ticked, and what was put off.

### Matches

- **Nobody is their own ancestor.** This is checked at every match and every reload. It's proved that no match skips the check, that it catches a loop of any length, and that undoing or settling can't make one.
- **Nobody has two birth mothers,** or two birth fathers. If earlier decisions have made a pair's mothers different women, the match is refused until you choose one, and she is then the mother.
- **Two people in the same tree are never joined,** even through a third.
- **Two records are joined only if you accepted that very pair.** Nothing can accept one but the Same person button, the keyboard, the button for the Strong matches, and opening saved work.
- **A match is refused only for a reason that's true.** For a loop, that's checked each time, before the page reports one.
- **Answering or undoing one pair changes no other answer,** and settling one thing forgets no other choice. The answer that you just gave is the next to be undone.
- **Undoing a match restores both records.** Each again has just its own facts, notes, spouses and parents. The page forgets only that match, what was settled under it, and the choices about that person's marriages.

### Proposals and conflicts

- **Every parent, spouse and child of a match is proposed,** if the two are judged to be possibly one person, neither is joined, and you haven't rejected them. A rejected pair is never proposed.
- **Namesakes who are judged a generation apart are never proposed.** You can join them by hand, but only after saying yes to a warning. A generation means births at least 15 years apart. With no date of birth, the page goes by the baptism, and with no close date, by deaths, burials, marriages and relatives.
- **A pair that's found to share only a later name is never Strong,** as with John Angus and Angus, who may be brothers. Nor is one in which either record is found to have no given name, or a date of birth that can't be read. Which words are names, and which dates can be read, is only tested.
- **The button for the Strong matches joins just the pairs that were Strong proposals when you pressed it,** apart from any that had a rival or were put off, or that Same person would refuse. Each is a decision of its own. That it keeps the order proposed, and that a double click is one press, are only tested.
- **That button never chooses between two Strong or Likely proposals for one record.** That the rivals from the search of both trees get proposed is only tested.
- **That button changes no earlier answer or choice,** nor the order in which they're undone.
- **A conflict that's found is counted until it's settled.** One about a marriage is counted once, and not for each partner.

### Who supplied what

- **All that was read from a file stays under its researcher's name.** Every fact, note, spouse and parent is credited to just those whose tree has it, and none is lost, even if it's set aside.
- **A marriage belongs to just the couple that its researcher recorded,** whatever is joined or undone. Two trees' marriages are one only while both partners are joined.
- **Both partners have the same version of their marriage,** and it's the one that you chose. That choice changes no other marriage, and undoing either partner's match forgets it.
- **The download credits every fact, note, spouse and parent to just those who recorded it.** Each marriage is in its own couple's family, and each note on a source is there once.

Of the download, it's the credit that's proved. It's only tested that it gives the kept version of each fact, names each relative rightly, puts each child in the right family, and gives a couple just one family.

### Saving and privacy

- **Decisions that are read back as they were saved are always accepted,** with the same people joined. Writing them to the browser, reading them back and sharing them between tabs are only tested.
- **Nothing is saved or cleared while saved work is being opened.** This is checked on every call. The screen that's shown meanwhile, and the question before leaving in the middle of a save, have been tried only by hand.
- **The page sends nothing over the network.**

The rules about the buttons, the warning and the network are claimed in app.stet, and assume that Stet's runtime behaves as it says. If the check on loops or on saving caught the page in a mistake of its own, the page would stop. That this never happens is only tested.

Also only tested are the search for a first ancestor, the order of proposals, ticks that aren't yet confirmed, and the chart. The download, the proposals and saving are tested on generated trees and decisions. The largest trees tested have 10,000 people each, either with 800 letters of notes apiece or all married and buried. No file has been tried with another family history program, in either direction.

## Decisions where the brief is silent

- The question about a couple's first partner doesn't show their marriages, since there's nothing yet to choose between. Their own details do.
- A pair has one decision. Joining a pair that was rejected replaces the rejection, so undoing that match leaves the pair open.
- Ticks on a pair that isn't yet joined, and the order that Later gives, last until a reload.
- If two tabs answer before either has heard of the other, the work that has gone further is kept, or either if they're level. Joining the Strong matches counts as one step. Every tab then warns, even after a reload, until that's dismissed.
- Work that an earlier version of the page saved moves into the database at the next answer, and its old copy is removed once the new one is on the disk.
- Saved work keeps its trees as they were read when they were loaded. So in work from before marriages and burials were facts, they're still notes, and a stepfather who was read as the father still is. To have the trees read afresh, start over.
- Duplicates within one tree can't be merged by hand either. Mend those in the program that the tree came from.
- While a joined person's two records name mothers who haven't been matched or chosen between, that person has neither, and both are drawn dotted. Fathers are treated the same way.
- A parent who was set aside still counts when looking for a loop, so that the choice can always be changed.
- Until a conflicting fact is settled, the first tree's version is shown and downloaded, with the other marked as in conflict. Of two spellings, the first tree's is kept unless you tick the other.
- Two records share a given name if the first of either is among the other's, in any form, so "Angus" is proposed for "John Angus". Initials, and the titles that name_forms.stet lists, aren't later names. A later name weighs 1 where a first name weighs 2, and counts for relatives and namesakes too. The search for a first ancestor pairs people by first names alone.
- "About" means three years each way, and an estimated, calculated or doubted date is an "about" date too. Two that overlap fit. One is fuller only if it lies within the other, and otherwise the first tree's is kept unless you tick the other.
- Places are compared between their commas, so "Kilmuir, Skye" fits "Skye" and "New Glasgow" conflicts with "Glasgow". Words such as "Isle", "Parish" and "County" are ignored. The page has no map, so "Inverness, Cape Breton" fits "Inverness".
- By-names, ages and other details that have no field become notes, as do the notes and sources under a person or a family, but for those under Known limits. A family's go to both partners, or to the children if it names neither.
- A citation gives its source's title, author and publisher, and then its own page and transcript, with no part twice. Two that read the same are one citation. A source with none of those three names goes by its label and a checksum of its file, so that it isn't taken for the other researcher's.
- A source's own transcripts, notes, repositories and call numbers are in the download once, as notes that name the source and who supplied them. The page doesn't show them. A source that nothing cites is left out, and of a repository only the name is kept.
- Pictures are left out, and so is a program's own bookkeeping, which gedcom/people.stet lists.
- A file may be in UTF-8, in UTF-16 with a byte order mark, or in ANSEL, MACINTOSH or IBMPC if its header says so. Anything else is read as Windows-1252.
- GEDCOM names a child's two parents as a couple, so the download does too. Where neither tree has them as one, a note on the family says so.
- An @ in text is shown once and downloaded twice, as GEDCOM 5.5.1 asks. A date's calendar, as in `@#DJULIAN@`, isn't text.
- A large tree's chart shows the nearest relatives of whoever you're looking at. People lists everyone.

## Known limits

**Matching**

- Two brothers or sisters can be a Strong match if each tree has just one of them. That happens with Robina and Rosina, Major John and Major Angus, John Angus and John Murdo, Norman II and Norman III, or a child who died and the next to get his name.
- Only a proposal is a rival. So a namesake in another family holds nothing back while there are relatives to follow, and the search weighs each person against only the three nearest in age.
- A man with no dates can be proposed as his own wife's son, and joined to him with no objection.
- A baptism is always taken for an infant's, so a man who was baptized as an adult may never be proposed.
- Dates such as `04/05/1814`, `Bet. 1813-1815` and `Q2 1814` can't be read. Only for a birth does the evidence say so, or the match stop being Strong.

**Conflicts**

- Donald II and Donald III raise no conflict, and nor do Prince Edward Island and Prince Edward County. "After 1841" and "after 1851" do, though both can be true.
- With thousands of conflicts, their panel takes seconds to open and to answer.

**Reading a file**

- A burial or a marriage that's marked as disproven still counts, if it's the first to have a date or a place.
- A damaged file loads with no warning. One that's cut off loses its links, two that are pasted together can swap parents, and a note that runs on with no `CONT` loses its end.
- UTF-16 with no byte order mark isn't read, and the page says that nobody was found.
- Some details are lost: a source that's cited by a shared note, a citation's date, web address and rating, and an unknown tag that only says `Y`, such as `_STILLBORN Y`. So is a detail under a name whose text happens to contain it, such as the title "Col" under Colin.
- A name with no slashes is all given name. A suffix goes before the surname, so `John /MacLeod/ Jr.` becomes "John Jr. MacLeod".
- A `FAMC` under a birth isn't read. If a child is in two unmarked families, the first in the file gives the parents, with a warning.
- A child who's marked as adopted by both parents has neither as a birth parent, even if the adoption names only one, unless the other is marked as natural.
- A step mark holds only within its own file. If the other researcher has that man as the father, he's the father in the joined tree, credited to them.
- Two partners who are both `HUSB` aren't linked, and lose their marriage with no warning.

**The download**

- The order of children and of marriages isn't kept.
- Two partners with no sex and no children may change places as husband and wife.
- Someone whose parents are still in question is linked to neither, with no warning.

## The code

| In site/src | |
|-|-|
| rules/ | Records, matches, decisions and the joined tree, with their claims. Start at merge.stet. marriages.stet has the rules for couples. |
| evidence/ | Weighs and proposes matches, joins the Strong ones when asked, and finds conflicts and namesakes. |
| gedcom/ | Reads and writes files. ties.stet says who's a birth parent, and credit.stet says what the download has to credit. |
| chart/ | Lays out the cards and lines. |
| state/, views/ | The page's vars, and what it draws. saving.stet keeps the work in the browser. |

The page uses Stet's look, data table, tabs, dialog, combobox, shortcuts, uploads, icons, gestures and zoom buttons. It leaves these parts:

- **zoomable's frame,** which fits one picture of a fixed size. This chart changes size at each match and glides to the next, so it uses extra/gestures directly.
- **tree_view,** since a person has two parents and an outline's row has one.
- **diff_view, and data_table for the two records side by side,** since those rows are choices to make, and not text to compare or data to sort.
- **panes,** since the chart zooms to fit and the panel has one useful width.
- **toasts,** since Undo is always in the header, and the number of matches joined has to stay until the next answer.
