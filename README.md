# Two Family Trees Joined

A web page on which two members of a clan society join their family trees, outward from one shared ancestor. It has no server, and the trees never leave the browser. It's written in Stet, whose pages are experimental, and it has been tried only in Chromium.

    stet run --watch    # serves it at http://127.0.0.1:8080
    stet test           # runs the tests
    stet prove          # proves the claims
    stet release        # writes the site to site/dist

## Using it

1. Load two GEDCOM files, or try a pair of invented trees.
2. Confirm one ancestor in common. The page suggests some. To match anyone else, click them and search the other tree.
3. Accept (Y), reject (N) or put off (L) each parent, spouse and child that it proposes. Each comes with its evidence, and with the namesakes whom it kept apart. One button joins all the Strong matches.
4. Settle the facts that conflict. Where two versions only differ, as "about 1791" and "12 March 1790" do, the fuller is kept unless you tick the other.
5. Download the joined tree as GEDCOM, in which every fact, note and link carries its researcher.

Any decision can be undone under Decisions, and U undoes the last. The work is saved in the browser's database as you go, and a second tab follows the first. If the browser refuses to save, the page says so. It asks before you leave whenever an answer isn't yet on the disk.

## Joining the Strong matches

Once an ancestor is confirmed, and two or more Strong matches are proposed, the Matches panel has a button that joins them all. It has no key, and asks nothing first. Each pair is joined as if by Same person, in the order proposed and with its ticks, and is a decision of its own. Whatever they bring up, or make Strong, waits for the next press.

- **A pair that was put off with Later is left out,** and isn't counted. That lasts until a reload, even if it was put off as a first ancestor, or has since been answered and undone.
- **A pair that Same person would refuse is passed over,** and keeps its ticks, and the rest are still joined. So of two Strong matches for one record, only the first is joined, and the page may join fewer than the button said.
- **The page says how many it joined,** in every panel, until the next Same person, Different people, Later or undo, or a decision in another tab. A tick or a settled conflict leaves that showing.
- A question that you picked stays on the screen, unless the button has joined either of its records.

## Marriages and burials

A person's burial and place of baptism, and a couple's marriage, are facts that are credited, compared, settled and downloaded like a birth. Only the first burial or marriage in the file that has a date or a place counts. The others are notes, as are cremations, banns, divorces, and a marriage with only one partner.

- **A marriage belongs to just the couple that its researcher recorded,** and both partners show the same version. Two trees' marriages become one only when both partners are joined, so the question about the second partner shows them side by side.
- **A conflict about a marriage is listed once,** under both names, and each marriage is settled separately. Undoing either partner's match forgets what was chosen about the marriage, even as ticks, and none of the other partner's other choices.
- **A burial stands in for a date of death** that's missing or can't be read, in a person's years and in the evidence, where it means the month up to the burial. It's never shown or downloaded as Died.
- **Marriage dates are evidence** where the spouses are joined or similar. The best marriage counts in favor, as dates of death do. If the spouses are joined and any two marriages are over three whole years apart, that weighs −2, and the match is at best Likely.
- **Being dead before the other record's marriage** weighs −6, as being dead before its child's birth does, and the two don't add up.
- **Someone with no close date of birth** is taken to have been 14 to 80 at each marriage.
- The places of a baptism, a burial and a marriage aren't evidence.

## The rules, and what's proved

A match is only a link between two records. The joined tree is worked out from the records and the decisions, and is never stored.

These are proved for any trees and any decisions, in every call that returns:

- **Nobody has two birth mothers** in the joined tree. If earlier decisions have made the two records' mothers different women, the match is refused until one is chosen, and the chosen one is then the mother. The same goes for fathers.
- **Two people in the same tree are never joined,** even through a third.
- **Two records are joined only if that very pair was accepted.** Accepting, rejecting or undoing one pair changes no other, except that undoing a match forgets the choices about that person's marriages. Settling one thing forgets no other choice. The answer that was just given is the next to be undone.
- **Only the members accept a pair.** Nothing can join their records but the Same person button, the keyboard's handler, the button for the Strong matches and opening saved work. Which key accepts, and that it's the pair on the screen, are only tested.
- **The button for the Strong matches joins only pairs that were Strong proposals when it was pressed,** and none that was put off or is judged a generation apart. It joins all the others, unless they're refused as Same person would be. Each is a decision of its own.
- **That button changes no earlier answer or choice,** nor the order in which they're undone. That the page gives it the right ticks and the right pairs to leave out, that it keeps the order proposed, and that a double click is one press, are only tested.
- **Undoing a match restores both records.** No decision changes a record. Undoing forgets that one match, with what was settled under it, and each record again has just its own facts, notes, spouses and parents.
- **Each tree arrives whole,** with its records, links, marriages and notes on sources on its own side and under its researcher's name. That begins once the file has been read.
- **Names, sexes, dates, places, occupations, notes, spouses and parents are credited to just those who recorded them,** and none is lost, even if it's set aside. That includes baptisms and burials. A record holds nothing else.
- **A marriage belongs to just the couple that its researcher recorded,** whatever is joined or undone. Each version of its date and place is credited to just those who recorded it, and none is lost. Both partners have the same version, and it's the one that was chosen. Two trees' marriages are one only while both partners are joined.
- **One choice about a marriage holds for both partners,** and changes no other marriage. Undoing either partner's match forgets it, and leaves the other partner every other choice. That the page forgets ticks that weren't yet confirmed is only tested.
- **The download credits all of those facts, notes and links truly too.** Each marriage is in a family of its own couple, and in nobody else's. That's proved of the file's entries. Turning them into lines of text is only tested, and so are the words that name a relative, which version is shown as kept, that a couple has just one family, and the rest of the family records.
- **Each note on a source is downloaded once,** under the names of just those who supplied it. That too is proved of the file's entries. Finding those notes in a file, and telling one source from another, are only tested.
- **Every parent, spouse and child of a match is proposed** if the pair is still open and could be one person. A pair that's judged to be a generation apart is never proposed, and nor is one that was rejected. You can join such namesakes by hand, but only after saying yes to a dialog. The judging is only tested: it takes sexes, given names, and births that must be at least 15 years apart, going by deaths, burials, marriages and relatives where there's no close date of birth.
- **A pair that's found to share only a later name is never a Strong match,** since they may be brothers. Finding the name is only tested.
- **A conflict is counted until it's settled,** and one about a marriage under just one of the partners. Whether two versions of a fact contradict each other, or two undecided parents look like different people, is only tested, and so is the list that the Conflicts panel draws.
- **The page sends nothing over the network.**

**Nobody is their own ancestor.** This is checked at every match, by going through both records' ancestors, and at every reload, by putting everyone after their parents. It's proved that no match can skip its check, that passing either rules out a loop of any length, and that undoing or settling can't bring one about.

**A match is refused only for a reason that's true, and saved decisions are always taken up again,** with the same people joined. These are proved too, but for a loop they rest on a check at every call: the page follows a loop through the records before it reports one. That the two checks never stop the page is only tested, as is turning the work into saved text and back.

**Nothing is saved or cleared while saved work is being opened.** This is checked on every call. A page test can't catch the page in the middle of opening or saving, so the screen that's shown meanwhile, and the question before leaving in the middle of a save, have been tried only by hand.

The claims about the buttons, the dialog and the network are in app.stet, and assume that Stet's runtime behaves as it says.

These are only tested: reading GEDCOM, including its encodings, which burial and marriage count, and that every note, source and event arrives; how dates, names, places, burials and marriages are read and weighed; the search for a first ancestor and the order of proposals; the rest of saving, and sharing work between tabs; the chart; and all that the page shows. The download, the proposals and saving are tested on generated trees and decisions. The largest trees tested have 10,000 people each, either with 800 letters of notes apiece or all married and buried. No file has been tried with another family history program, in either direction.

## Decisions where the brief is silent

- The question about a couple's first partner doesn't show their marriages, since there's nothing yet to choose between. Their own details do.
- A pair has one decision. Joining a pair that was rejected replaces the rejection, so undoing that match leaves the pair open.
- Ticks on a pair that isn't yet joined, and the order that Later gives, last until a reload.
- If two tabs answer before either has heard of the other, the work that has gone further is kept, or either if they're level. Joining the Strong matches counts as one step. Every tab then warns, even after a reload, until that's dismissed.
- Work that an earlier version of the page saved moves into the database at the next answer, and its old copy is removed once the new one is on the disk.
- Saved work keeps its trees as they were read when they were loaded. So in work from before marriages and burials were facts, they're still notes. To have the trees read afresh, start over.
- Duplicates within one tree can't be merged by hand either. Mend those in the program that the tree came from.
- While a joined person's two records name mothers who haven't been matched or chosen between, that person has neither, and both are drawn dotted. Fathers are treated the same way.
- A parent who was set aside still counts when looking for a loop, so that the choice can always be changed.
- Until a conflicting fact is settled, the first tree's version is shown and downloaded, with the other marked as in conflict. Of two spellings, the first tree's is kept unless you tick the other.
- Two records share a given name if the first of either is among the other's, in any form, so "Angus" is proposed for "John Angus". Titles and initials aren't later names. A later name weighs 1 where a first name weighs 2, and counts for relatives and namesakes too. The search for a first ancestor pairs people by first names alone.
- "About" means three years each way, and an estimated, calculated or doubted date is an "about" date too. Two that overlap fit. One is fuller only if it lies within the other, and otherwise the first tree's is kept unless you tick the other.
- Places are compared between their commas, so "Kilmuir, Skye" fits "Skye" and "New Glasgow" conflicts with "Glasgow". The page has no map, so "Inverness, Cape Breton" fits "Inverness".
- By-names, ages and whatever else has no field become notes, under any tag, and so do foster, adoptive and disproven parents. So does every note and source under a person or a family. A family's go to both partners, or to the children if it names neither.
- A citation gives its source's title, author and publisher, and then its own page and transcript, with no part twice. Two that read the same are one citation. A source with none of those three names goes by its label and a checksum of its file, so that it isn't taken for the other researcher's.
- A source's own transcripts, notes, repositories and call numbers are in the download once, as notes that name the source and who supplied them. The page doesn't show them. A source that nothing cites is left out, and of a repository only the name is kept.
- Pictures are left out, and so is a program's own bookkeeping, which gedcom/people.stet lists.
- A file may be in UTF-8 or UTF-16, or in ANSEL, MACINTOSH or IBMPC if its header says so. Anything else is read as Windows-1252.
- GEDCOM names a child's two parents as a couple, so the download does too. Where neither tree has them as one, a note on the family says so.
- A large tree's chart shows the nearest relatives of whoever you're looking at. People lists everyone.

## The code

| In site/src | |
|-|-|
| rules/ | Records, matches, decisions and the joined tree, with their claims. Start at merge.stet. marriages.stet has the rules for couples. |
| evidence/ | Weighs and proposes matches, joins the Strong ones when asked, and finds conflicts and namesakes. |
| gedcom/ | Reads and writes files. credit.stet says what the download has to credit. |
| chart/ | Lays out the cards and lines. |
| state/, views/ | The page's vars, and what it draws. saving.stet keeps the work in the browser. |

The page uses Stet's look, data table, tabs, dialog, combobox, shortcuts, uploads, icons, gestures and zoom buttons. It leaves these parts:

- **zoomable's frame,** which fits one picture of a fixed size. This chart changes size at each match and glides to the next, so it uses extra/gestures directly.
- **tree_view,** since a person has two parents and an outline's row has one.
- **diff_view, and data_table for the two records side by side,** since those rows are choices to make, and not text to compare or data to sort.
- **panes,** since the chart zooms to fit and the panel has one useful width.
- **toasts,** since Undo is always in the header, and the number of matches joined has to stay until the next answer.
