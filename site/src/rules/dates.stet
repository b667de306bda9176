// Dates as family historians write them, such as "12 MAR 1790", "abt 1791" or "bef 1823".

// Every month counts as 31 days, which keeps dates in order without a calendar.
const days_in_month = 31
const days_in_year = 12 * days_in_month

// A smaller number is a later year with a digit missing, as in "179?".
const earliest_year = 300

const years_in_about = 3
const years_in_a_life = 100

const months: List<Text> = [
  "January", "February", "March", "April", "May", "June", "July", "August", "September", "October",
  "November", "December",
]

// The first and last days on which something may have happened.
pub data Span { from: Int, to: Int }

pub fn Span.contains(self, other: Span) -> Bool { @from <= other.from and other.to <= @to }

pub fn Span.overlaps(self, other: Span) -> Bool { @from <= other.to and other.from <= @to }

// The days that are in both of two spans that overlap.
pub fn Span.shared_with(self, other: Span) -> Span {
  Span { from: max(@from, other.from), to: min(@to, other.to) }
}

pub fn Span.years_wide(self) -> Int { (@to - @from) / days_in_year }

pub fn Span.middle_year(self) -> Int { (@from + @to) / 2 / days_in_year }

// The whole years that must lie between the two, however the doubt in each falls.
pub fn Span.years_from(self, other: Span) -> Int {
  max(0, max(@from - other.to, other.from - @to)) / days_in_year
}

// When something happened, if it was from `least` to `most` years after this.
pub fn Span.later_by(self, least: Int, most: Int) -> Span {
  Span { from: @from + least * days_in_year, to: @to + most * days_in_year }
}

// When something happened, if it was in the month up to this.
pub fn Span.month_up_to(self) -> Span { Span { from: @from - days_in_month, to: @to } }

// `words` is the date in full, and `brief` is short enough for the chart. A date `is_a_limit` if
// it's only "before" or "after" another.
pub data Date {
  span: Span,
  year: Int,
  words: Text,
  brief: Text,
  is_about: Bool = false,
  is_a_limit: Bool = false,
}

pub fn Date.read(text: Str) -> Date? {
  spaced = space_out(text)

  // An interpreted date ends with what it was worked out from, which is kept as it was written.
  if spaced.strip_prefix("int ") is some(rest) {
    return Date { ..about(try read_plain(rest.cut('(').0.words().list())), words: text }
  }

  // The two calendars are only days apart, which matters for the words and not for the span.
  words = spaced.words().list()
  rest = words.filter(word => word is not ("@#djulian@" | "@#dgregorian@" | "julian" | "gregorian"))
  date = try read_qualified(rest, text.has('?'))
  if rest.size == words.size { date } else { Date { ..date, words: text } }
}

fn read_qualified(words: [Str], is_doubted: Bool) -> Date? {
  if words.find_where(word => word is "and" | "to") is some(middle) and middle > 0 {
    start = if words[0] is "bet" | "between" | "from" { 1 } else { 0 }
    (first, last) = (try read_plain(words[start..middle]), try read_plain(words[middle + 1..]))
    range = try between(first, last)
    return if words[0] == "from" {
      Date { ..range, words: "from {first.words} to {last.words}" }
    } else {
      range
    }
  }

  match try words.first() {
    "abt" | "about" | "c" | "ca" | "circa" | "est" | "cal" => about(try read_plain(words[1..]))
    "bef" | "before" => before(try read_plain(words[1..]))
    "aft" | "after" => after(try read_plain(words[1..]))
    else => if is_doubted { about(try read_plain(words)) } else { read_plain(words) }
  }
}

// A date that can't be read, such as "Martinmas term", is shown as it was written.
pub fn in_words(text: Str) -> Text { Date.read(text)?.words else text }

// Turns "C.1790" and "c1790" into "c 1790".
fn space_out(text: Str) -> Text {
  plain = text.lower_ascii().replace(".", " ").replace(",", " ").replace("?", " ")
  if plain.starts_with("c1") or plain.starts_with("c2") { "c {plain[1..]}" } else { plain }
}

fn read_plain(words: [Str]) -> Date? {
  match words {
    [dashed] if dashed.has('-') => match dashed.split('-').list() {
      [first, last] => between(in_year(try read_year(first)), in_year(try read_year(last)))
      [year, month, day] => on_day(try day.to_int(), try month.to_int(), try read_year(year))
      else => none
    }
    [year] => in_year(try read_year(year))
    [month, year] => in_month(try read_month(month), try read_year(year))
    [day, month, year] if read_day(day) is some(number) =>
      on_day(number, try read_month(month), try read_year(year))
    [month, day, year] => on_day(try read_day(day), try read_month(month), try read_year(year))
    else => none
  }
}

// In a double year such as 1750/51, the second is the one by today's calendar.
fn read_year(word: Str) -> Int? {
  (first, second) = word.cut('/')
  year = try first.to_int()
  if not earliest_year <= year <= 9999 { return none }
  ending = second else return year
  if not ending.is_empty() and "{year + 1}".ends_with(ending) { year + 1 } else { none }
}

fn read_day(word: Str) -> Int? {
  (["st", "nd", "rd", "th"].filter_map(ending => word.strip_suffix(ending)).first()
    else word).to_int()
}

fn read_month(word: Str) -> Int? {
  if word.size < 3 { return none }
  (try months.find_where(month => month.lower_ascii().starts_with(word))) + 1
}

fn in_year(year: Int) -> Date {
  from = year * days_in_year
  Date { span: Span { from, to: from + days_in_year - 1 }, year, words: "{year}", brief: "{year}" }
}

fn in_month(month: Int, year: Int) -> Date {
  from = year * days_in_year + (month - 1) * days_in_month
  span = Span { from, to: from + days_in_month - 1 }
  Date { ..in_year(year), span, words: "{months[month - 1]} {year}" }
}

fn on_day(day: Int, month: Int, year: Int) -> Date? {
  if not (1 <= day <= days_in_month and 1 <= month <= 12) { return none }
  whole = in_month(month, year)
  from = whole.span.from + day - 1
  Date { ..whole, span: Span { from, to: from }, words: "{day} {whole.words}" }
}

fn about(date: Date) -> Date {
  span = date.span.later_by(-years_in_about, years_in_about)
  Date {
    span,
    year: date.year,
    words: "about {date.words}",
    brief: "c.{date.year}",
    is_about: true,
  }
}

fn before(date: Date) -> Date {
  span = date.span.later_by(-years_in_a_life, 0)
  Date {
    span,
    year: date.year,
    words: "before {date.words}",
    brief: "bef. {date.year}",
    is_a_limit: true,
  }
}

fn after(date: Date) -> Date {
  span = date.span.later_by(0, years_in_a_life)
  Date {
    span,
    year: date.year,
    words: "after {date.words}",
    brief: "aft. {date.year}",
    is_a_limit: true,
  }
}

fn between(start: Date, end: Date) -> Date? {
  if end.span.to < start.span.from { return none }
  span = Span { from: start.span.from, to: end.span.to }
  year = span.middle_year()
  Date { span, year, words: "between {start.words} and {end.words}", brief: "c.{year}" }
}
