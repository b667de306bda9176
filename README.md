# Two Family Trees Joined

A web page on which two members of a clan society join their family trees, outward from one shared ancestor. It has no server, and the trees never leave the browser. It's written in Stet, whose pages are experimental, and it has been tried only in Chromium.

    stet run --watch    # serves it at http://127.0.0.1:8080
    stet test           # runs the tests
    stet prove          # proves the claims
    stet release        # writes the site to site/dist

## Using it

1. Load two GEDCOM files, or try a pair of invented trees.
2. Confirm one ancestor in common. The page suggests some. To match anyone else, click them and search the other tree.
3. Accept (Y), reject (N) or put off (L) each parent, spouse and child that it proposes. Each comes with its evidence, and with the namesakes whom it kept apart.
4. Settle the facts that conflict. Where two versions only differ, as "about 1791" and "12 March 1790" do, the fuller is kept unless you tick the other.
5. Download the joined tree as GEDCOM, in which names, dates, places, occupations, notes and links each carry their researcher.

Any decision can be undone under Decisions, and U undoes the last. The work is saved in the browser as you go.

## The rules, and what's proved

A match is only a link between two records. The joined tree is worked out from the records and the decisions, and is never stored.

These are proved for any trees and any decisions, in every call that returns:

- **Nobody has two birth mothers** in the joined tree. If earlier decisions have made the two records' mothers different women, the match is refused until one is chosen.
- **Two people in the same tree are never joined,** even through a third.
- **Two records are joined only if that very pair was accepted.** Accepting one pair decides no other.
- **Undoing a match restores both records.** No decision changes a record. Undoing forgets that one match, with what was settled under it, and each record again has just its own facts and parents.
- **Names, dates, places, occupations and parents are credited to those who recorded them,** and neither researcher's version of a fact is lost. Credit for spouses and notes is only tested.
- **A pair that's judged to be a generation apart is never proposed,** and nor is one that was rejected. The judging is only tested: it takes births that must be at least 15 years apart, going by relatives where there are no dates. You can still join such a pair by hand, after a warning.

**Nobody is their own ancestor.** This is checked at every match and every reload, by putting everyone after their parents. It's proved that no match can skip the check, that passing it rules out a loop of any length, and that undoing or settling can't bring one about.

These are only tested: that a match is refused only with reason, how dates and names are read and weighed, which matches are proposed and which facts conflict, reading and writing GEDCOM, saving, the chart, and all that the page shows and its controls do. The largest trees tested have 3,000 people each.

## Decisions where the brief is silent

- Duplicates within one tree can't be merged by hand either. Mend those in the program that the tree came from.
- While a joined person's two records name mothers who haven't been matched or chosen between, that person has neither, and both are drawn dotted. Fathers are treated the same way.
- A parent who was set aside still counts when looking for a loop, so that the choice can always be changed.
- Until a conflicting fact is settled, the first tree's version is shown and downloaded, with the other marked as in conflict. Of two spellings, the first tree's is kept unless you tick the other.
- "About" means three years each way.
- Marriages, burials, other common events and sources become notes, and so do foster parents. Pictures and other tags are left out. Files may be UTF-8, UTF-16 or Latin-1, and accents in ANSEL will be garbled.
- A large tree's chart shows the nearest relatives of whoever you're looking at. People lists everyone.

## The code

| In site/src | |
|-|-|
| rules/ | Records, matches, decisions and the joined tree, with their claims. Start at merge.stet. |
| evidence/ | Weighs and proposes matches, and finds conflicts and namesakes. |
| gedcom/ | Reads and writes files. |
| chart/ | Lays out the cards and lines. |
| state/, views/ | The page's vars, and what it draws. |

The page uses Stet's look, data table, tabs, dialog, combobox, shortcuts, uploads, icons, gestures and zoom buttons. It leaves these parts:

- **zoomable's frame,** which fits one picture of a fixed size. This chart changes size at each match and glides to the next, so it uses extra/gestures directly.
- **tree_view,** since a person has two parents and an outline's row has one.
- **diff_view, and data_table for the two records side by side,** since those rows are choices to make, and not text to compare or data to sort.
- **panes,** since the chart zooms to fit and the panel has one useful width.
- **toasts,** since Undo is always in the header.
