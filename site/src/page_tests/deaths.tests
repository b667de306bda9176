// Deaths and burials, and how two versions of one are compared.
import test_tabs
import ../gedcom/reader { read_tree }
import ../helpers/files { couple, died, disproven, donald, event }
import ../helpers/steps {
  asking_about_donald, clues, conflicts, download, events_in, facts_of, with_donald,
}

with test_tabs

test "a burial and a baptism are weighed, settled and downloaded as a birth is" {
  tab = asking_about_donald(
    couple(
      his: event("CHR", "20 MAR 1790", place: "Kilmuir")
        + event("BURI", "5 MAY 1861", place: "Kilmuir")
        + "2 SOUR Kirk Session minutes\n"
    ),
    couple(
      his: event("CHR", "1790", place: "Snizort")
        + died("3 MAY 1861")
        + event("BURI", "1861", place: "Kilmuir, Skye")
    ),
  )
  expect clues(tab, "death") == ["+2 The dates of death fit"]
  tab.click("Same person")
  expect conflicts(tab) == "Conflicts 1"
  expect facts_of(tab, 0) == [
    "Born 12 March 1790 Both",
    "Baptized 20 March 1790 Ann",
    "Also 1790 Neil",
    "Place of baptism Kilmuir Ann",
    "In conflict Snizort Neil",
    "Died 3 May 1861 Neil",
    "Buried 5 May 1861 Ann",
    "Also 1861 Neil",
    "Place of burial Kilmuir, Skye Neil",
    "Also Kilmuir Ann",
    "Note Source: Kirk Session minutes (burial) Ann",
  ]
  file = download(tab)
  expect events_in(file, "BURI") == [
    "@I1@ | 5 MAY 1861 | Kilmuir, Skye | @S1@ Buried: 5 MAY 1861 | @S2@ Buried (also): 1861"
      + " | @S2@ Place of burial: Kilmuir, Skye | @S1@ Place of burial (also): Kilmuir",
  ]
  donald = read_tree(file, "").tree.records[0]
  expect [donald.buried, donald.burial_place] == ["5 MAY 1861", "Kilmuir, Skye"]
  expect [donald.baptized, donald.baptism_place] == ["20 MAR 1790", "Kilmuir"]
}

test "of two about dates that overlap, the first is kept unless the other is ticked" {
  (neils, is_ticked, shown, count) = each(
    ("ABT 1850", false, ["Died about 1846 Ann", "Also about 1850 Neil"], 0),
    ("ABT 1850", true, ["Died about 1850 Neil", "Set aside about 1846 Ann"], 0),
    ("ABT 1853", false, ["Died about 1846 Ann", "In conflict about 1853 Neil"], 1),
  )
  tab = asking_about_donald(couple(his: died("ABT 1846")), couple(his: died(neils)))
  if is_ticked { tab.click("Neil: about 1850") }
  tab.click("Same person")
  expect conflicts(tab) == "Conflicts {count}"
    and facts_of(tab, 0) == ["Born 12 March 1790 Both"] + shown.map(it => Text(it))
}

test "a burial that's marked as disproven still counts, though such a death doesn't" {
  burials = event("BURI", "1860") + disproven + event("BURI", "1861", place: "Uig")
  tab = with_donald(donald(rest: burials + died("1859") + disproven + died("1861")), donald())
  expect facts_of(tab, 0) == [
    "Born 12 March 1790 Both",
    "Died 1861 Ann",
    "Buried 1860 Ann",
    "Note Burial: 1860, disproven Ann",
    "Note Burial: 1861, Uig Ann",
    "Note Death: 1859, disproven Ann",
  ]
}
