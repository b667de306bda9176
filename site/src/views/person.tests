import test_tabs { css, role }
import ../helpers/files { born, donald, man }
import ../helpers/steps {
  card, decisions_shown, heading, join_macleods, open_macleods, with_donald,
}

with test_tabs

test "every detail of a joined person says whose research it is" {
  tab = join_macleods()
  tab.click(card(11))
  expect tab.texts(css(".facts li"))[..14] == [
    "Given name Alexander Morag",
    "Also Sandy Calum",
    "Surname MacLeod Morag",
    "Also McLeod Calum",
    "Sex Male Both",
    "Born 16 April 1821 Morag",
    "Also about 1822 Calum",
    "Birthplace Kilmuir, Skye Morag",
    "Also Skye Calum",
    "Died 30 August 1904 Calum",
    "Place of death Whycocomagh, Cape Breton Calum",
    "Buried 1 September 1904 Calum",
    "Place of burial Whycocomagh, Cape Breton Calum",
    "Occupation Farmer Calum",
  ]
  expect tab.texts(css(".marriage")) == [
    "Marriage to Effie Morrison (1826–1910) Married 1847 Calum Place of marriage Whycocomagh, Cape Breton Calum",
  ]
  expect tab.texts(css(".family li")) == [
    "Father Donald MacLeod (1790–1861) Both",
    "Mother Mary MacKinnon (1793–1821) Morag",
    "Set aside Janet Matheson (1799–1874) Calum",
    "Spouse Effie Morrison (1826–1910) Calum",
    "Child Donald McLeod (1848–1931) Calum",
    "Child John McLeod (1851–1919) Calum",
  ]

  // The mother who was set aside doesn't have him as a child.
  tab.click("Janet Matheson (1799–1874)")
  expect heading(tab) == "Janet Matheson" and not tab.has_text(css(".family"), "Alexander")
}

test "undoing a match leaves the person's page as it first was" {
  tab = open_macleods()
  tab.click(card(4))
  before = tab.texts(css("article"))
  tab.click("Close")
  tab.click("Same person")
  tab.click(card(4))
  tab.click("Choose between the two records")
  tab.click("Calum: Dòmhnall")
  expect heading(tab) == "Dòmhnall MacLeod"
  tab.click("Undo this match")
  expect tab.texts(css("article")) == before
}

test "a match can be looked for by hand, but only in the other tree" {
  tab = open_macleods()
  tab.click(card(5))
  tab.type("Search Calum's tree", "john")
  expect tab.texts(role(:option)) == ["John McLeod (c.1817–1890)", "John McLeod (1851–1919)"]
  tab.type("Search Calum's tree", "mairi")
  tab.click(role(:option))
  expect tab.is_visible("Chosen by you") and tab.is_disabled("Same person")
  expect tab.texts(css(".refusal")) == ["One is recorded as a man, and the other as a woman."]
}

test "the search offers the nearest in age first, though he can't be joined a second time" {
  tab = with_donald(
    donald() + man("E", "Donald /MacLeod/", rest: born("1791")),
    man("E", "Donald /MacLeod/", rest: born("1830")) + donald(),
  )
  tab.click(card(1))
  tab.type("Search Neil's tree", "donald")
  expect tab.texts(role(:option)) == ["Donald MacLeod (b. 1790)", "Donald MacLeod (b. 1830)"]
  tab.click(css("[role=option]", showing: "1790"))
  expect tab.texts(css(".refusal"))
    == ["Donald MacLeod (b. 1790) is joined to someone else. Undo that match first."]
  tab.press("y")
  expect decisions_shown(tab) == ["Joined Donald MacLeod (b. 1790) Donald MacLeod (b. 1790)"]
}
