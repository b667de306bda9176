fn span(text: Str) -> Span {
  Date.read(text)?.span else panic("the test's date can't be read")
}

test "dates are read in the usual spellings" {
  for text in ["12 MAR 1790", "12 march 1790", "March 12, 1790", "1790-03-12", "12 Mar. 1789/90"] {
    expect in_words(text) == "12 March 1790"
  }

  for text in ["ABT 1791", "c.1791", "c1791", "circa 1791", "EST 1791", "1791?"] {
    expect in_words(text) == "about 1791"
  }

  expect in_words("BEF SEP 1823") == "before September 1823"
  expect in_words("BET 1780 AND 1784") == "between 1780 and 1784"
  expect Date.read("BET 1780 AND 1784")?.brief == "c.1782"
}

test "anything else is left as it was written" {
  text =
    each("", "Martinmas term", "32 MAR 1790", "BET 1790 AND 1780", "1790-13-01", "12", "1790/03/12")
  expect Date.read(text) is none and in_words(text) == text
}

test "about allows three years each way" {
  expect span("ABT 1791").contains(span("1 JAN 1788")) and span("ABT 1791").contains(span("1794"))
  expect not span("ABT 1791").overlaps(span("1795")) and not span("ABT 1791").overlaps(span("1787"))
}

test "a gap counts only the years that are certain" {
  expect span("1760").years_from(span("1790")) == 29
  expect span("ABT 1790").years_from(span("ABT 1760")) == 23
  expect span("BEF 1823").years_from(span("1790")) == 0
  expect span("AFT 1823").years_from(span("1790")) == 32
}

const vocabulary: List<Text> = ["1790", "1750/51", "bet", "and", "abt", "bef", "aft", "mar", "12"]

test "no jumble of words gives a span that runs backward" (picks: [u8]) {
  text = picks.map(pick => vocabulary[Int(pick) % vocabulary.size]).join(" ")
  if Date.read(text) is some(date) { expect date.span.from <= date.span.to }
}

test "a date isn't shown as something that the researcher didn't write" {
  expect in_words("1790/95") == "1790/95"
  expect in_words("FROM 1841 TO 1861") == "from 1841 to 1861"
}

type Year = Int where 1000 <= it <= 2020
type Slack = Int where 2 <= it <= 9

test "however a day is written, what's read holds that day" (year: Year, slack: Slack) {
  truth = span("12 MAR {year}")
  (earlier, short) = (year - slack, (year % 100).zero_pad(2))
  readable = [
    "{year}",
    "12th March {year}",
    "12 MAR {year - 1}/{short}",
    "12 MAR {year - 1}/{year}",
    "ABT {year + 2}",
    "{year - 1}?",
    "BEF {year + slack}",
    "AFT {earlier}",
    "BET {earlier} AND {year}",
    "FROM {earlier} TO {year}",
    "{earlier}-{year}",
    "INT {year + 1} (from his age)",
    "@#DGREGORIAN@ 12 MAR {year}",
    "ABT @#DJULIAN@ {year}",
    "JULIAN MAR {year}",
  ]
  for text in readable {
    expect (text, Date.read(text)?.span.contains(truth)) == (text, some(true))
  }

  // These needn't be read, but mustn't be read wrongly.
  for text in [
    "{year / 10}?",
    "ABT {year / 10}?",
    "{year / 100}??",
    "{earlier}/{short}",
    "{year}/x",
    "12/3/{year}",
    "{earlier}-{short}",
    "{year}-03",
  ] {
    expect (text, Date.read(text)?.span.contains(truth) else true) == (text, true)
  }
}
