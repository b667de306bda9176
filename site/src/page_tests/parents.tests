// Parents, step-parents, and brothers and sisters.
import test_tabs
import ../gedcom/reader { read_tree }
import ../helpers/files { donald, family, mary, person, woman }
import ../helpers/steps { conflicts, download, facts_of, family_of, with_donald }

with test_tabs

test "two mothers who can't be one woman are a conflict, and both are in question until it's settled" {
  tab = with_donald(
    donald() + mary() + family("F", "", "M", ["D"]),
    donald() + woman("A", "Ann /Beaton/") + family("F", "", "A", ["D"]),
  )
  expect conflicts(tab) == "Conflicts 1"
  expect family_of(tab, 0)
    == ["Mother? Mary MacKinnon (b. 1793) Ann", "Mother? Ann Beaton (no dates) Neil"]
}

const hugh_and_ann =
  person("H", "Hugh /Ross/") + person("A", "Ann /Beaton/") + family("F2", "H", "A", ["D"])

test "a stepfather who's marked in the child's own record isn't the father" {
  anns = donald(rest: "1 FAMC @F2@\n2 _FREL stepchild\n2 _MREL birth\n1 FAMC @F1@\n")
    + hugh_and_ann
    + person("N", "Norman /MacLeod/")
    + family("F1", "N", "A", ["D"])
  expect read_tree(anns, "").warnings == []
  tab = with_donald(anns, donald())
  expect family_of(tab, 0)
    == ["Father Norman MacLeod (no dates) Ann", "Mother Ann Beaton (no dates) Ann"]
  expect facts_of(tab, 0) == ["Born 12 March 1790 Both", "Note Brought up by Hugh Ross Ann"]
  again = read_tree(download(tab), "").tree.records
  expect [again[0].father, again[0].mother].map(id => id.map(it => again[it].name()) else "")
    == ["Norman MacLeod", "Ann Beaton"]
}

test "a mother is still the mother when her husband adopts her child" {
  anns = donald(rest: "1 FAMC @F2@\n2 PEDI adopted\n")
    + hugh_and_ann
    + "2 _FREL Adopted\n2 _MREL Natural\n"
  tab = with_donald(anns, donald())
  expect family_of(tab, 0) == ["Mother Ann Beaton (no dates) Ann"]
  expect facts_of(tab, 0) == ["Born 12 March 1790 Both", "Note Brought up by Hugh Ross Ann"]
}

test "the children of a family that names no parents each have a note of the others" {
  anns = donald()
    + person("A", "Angus /MacLeod/")
    + person("E", "Effie /MacLeod/")
    + family("F", "", "", ["D", "A", "E"])
  tab = with_donald(anns, donald() + family("F", "", "", ["D"]))
  expect facts_of(tab, 0)
    == ["Born 12 March 1790 Both", "Note Brothers and sisters: Angus MacLeod, Effie MacLeod Ann"]
  lines = download(tab).lines().map(it => Text(it))
  expect lines.count(it => it.ends_with(" INDI")) == 3 and not lines.any(it => it.ends_with(" FAM"))
  expect lines.filter(it => it.starts_with("1 NOTE")) == [
    "1 NOTE Ann: Brothers and sisters: Angus MacLeod, Effie MacLeod",
    "1 NOTE Ann: Brothers and sisters: Donald MacLeod, Effie MacLeod",
    "1 NOTE Ann: Brothers and sisters: Donald MacLeod, Angus MacLeod",
  ]
}
