import test_tabs { BrowserTab }
import ../helpers/files { donald, family, person }
import ../rules/archive { Archive, Pair }
import ../rules/merge { Merge }
import ../helpers/steps { download, facts_of, with_donald }
import ./reader { read_tree }
import ./writer
import ./entries { Entry }

// The records of Donald and his two sons each end with `cited`.
fn cited_thrice(cited: Str) -> Text {
  sons = ["John", "Neil"].map(name => person(name, "{name} /MacLeod/", rest: cited))
  donald(rest: cited) + sons.join("") + family("F", "D", "", ["John", "Neil"])
}

fn notes_shown(tab: BrowserTab, id: Int) -> List<Text> {
  facts_of(tab, id).filter(row => row.contains("Source:"))
}

fn notes_downloaded(tab: BrowserTab) -> List<Text> {
  notes =
    download(tab).lines().filter_map(line => line.cut_text(" NOTE ").1.map(note => Text(note)))
  notes.filter(note => not note.starts_with("@"))
}

test "two parishes' registers are two sources" with test_tabs {
  register = donald(rest: "1 SOUR @S1@\n") + "0 @S1@ SOUR\n1 TITL Parish Register\n1 AUTH "
  tab = with_donald(register + "Kilmuir Kirk Session", register + "Portree Kirk Session")
  expect notes_shown(tab, 0) == [
    "Note Source: Parish Register, Kilmuir Kirk Session Ann",
    "Note Source: Parish Register, Portree Kirk Session Neil",
  ]
  expect notes_downloaded(tab) == [
    "Ann: Source: Parish Register, Kilmuir Kirk Session",
    "Neil: Source: Parish Register, Portree Kirk Session",
  ]
}

test "a book that's cited three times is described once, even after a reload" with test_tabs {
  records = """
    0 @S1@ SOUR
    1 TITL History of the MacLeods
    1 AUTH Alexander Mackenzie
    1 PUBL Inverness, 1889
    1 TEXT Donald, tacksman of Kilmuir
    1 NOTE Unreliable before 1700
    1 REPO @R1@
    2 CALN 929.2
    1 OBJE
    2 FILE cover.jpg
    2 NOTE The cover
    0 @R1@ REPO
    1 NAME Portree Library
    """
  tab = with_donald(cited_thrice("1 SOUR @S1@\n2 PAGE p. 41\n") + records, donald())
  book = "History of the MacLeods, Alexander Mackenzie, Inverness, 1889"
  for id in 0..3 {
    expect notes_shown(tab, id) == ["Note Source: {book}, p. 41 Ann"]
  }

  citation = "Ann: Source: {book}, p. 41"
  expected: List<Text> = [
    citation,
    citation,
    citation,
    "Ann: Transcript of {book}: Donald, tacksman of Kilmuir",
    "Ann: Note on {book}: Unreliable before 1700",
    "Ann: Repository of {book}: Portree Library, call number 929.2",
  ]
  expect notes_downloaded(tab) == expected
  tab.reload()
  expect notes_downloaded(tab) == expected
}

// The download's records, once the two Donalds are joined.
fn download_of(anns: Str, neils: Str) -> List<Entry> {
  both = Archive.of(read_tree(anns, "Ann").tree, read_tree(neils, "Neil").tree)
    else panic("the reader makes only sound links")
  var work = Merge(both)
  work.accept(Pair { first: 0, second: work.archive().first_size }, Map())
  entries.parse(writer.write_tree(work)).parts
}

// The people's notes, and then the file's own.
fn notes_from(anns: Str, neils: Str) -> List<Text> {
  records = download_of(anns, neils)
  lines = records.filter(it => it.tag == "INDI").flat_map(it => it.parts) + records
  lines.filter(it => it.tag == "NOTE").map(it => it.value)
}

// With so few words, two sources often share some of their details, and one often repeats itself.
table Word | text: Str {
  blank    | ""
  kilmuir  | "Kilmuir"
  portree  | "Portree"
}

data Citation { page: Word, transcript: Word }
type Citations = List<Citation> where it.size <= 3

data Book {
  title: Word,
  author: Word,
  publisher: Word,
  transcript: Word,
  note: Word,
  repository: Word,
  call_number: Word,
  citations: Citations,
}

type Books = List<Book> where it.size <= 4

// Both researchers' programs number their sources from 0.
fn file_citing(books: [Book]) -> Text {
  var cited = "", records = ""
  for at, book in books {
    for it in book.citations {
      cited += "1 SOUR @S{at}@\n2 DATA\n3 TEXT {it.transcript.text}\n2 PAGE {it.page.text}\n"
    }

    records += "0 @S{at}@ SOUR\n1 PUBL {book.publisher.text}\n1 AUTH {book.author.text}\n"
      + "1 TITL {book.title.text}\n1 ABBR Register\n1 TEXT {book.transcript.text}\n"
      + "1 NOTE @N{at}@\n1 REPO @R{at}@\n2 CALN {book.call_number.text}\n"
      + "0 @N{at}@ NOTE {book.note.text}\n0 @R{at}@ REPO\n1 NAME {book.repository.text}\n"
  }

  donald(rest: cited) + records
}

fn listing(parts: [Str]) -> Text {
  var kept = List<Str>()
  for part in parts {
    if part != "" and not kept.has(part) { kept.push(part) }
  }

  kept.join(", ")
}

// What the download owes to a researcher for one book, which is nothing unless they cited it.
fn owed_for(book: Book) -> List<Text> {
  title = if book.title == :blank { "Register" } else { book.title.text }
  names: List<Str> = [title, book.author.text, book.publisher.text]
  var owed =
    book.citations.map(it => "Source: {listing(names + [it.page.text, it.transcript.text])}")
  if owed.is_empty() { return owed }
  name = listing(names)
  if book.transcript != :blank { owed.push("Transcript of {name}: {book.transcript.text}") }
  if book.note != :blank { owed.push("Note on {name}: {book.note.text}") }
  shelf: Text = if book.call_number == :blank { "" } else { "call number {book.call_number.text}" }
  place = listing([book.repository.text, shelf])
  if place != "" { owed.push("Repository of {name}: {place}") }
  owed
}

test "each citation, and each detail of a source, is downloaded once for just those who gave it" (
  anns: Books,
  neils: Books,
) {
  (by_ann, by_neil) = (anns.flat_map(owed_for), neils.flat_map(owed_for))
  expected = Set.of(by_ann + by_neil).map(text => match (by_ann.has(text), by_neil.has(text)) {
    (true, true) => "Ann and Neil: {text}"
    (true, false) => "Ann: {text}"
    else => "Neil: {text}"
  })

  expect notes_from(file_citing(anns), file_citing(neils)).sorted() == expected.sorted()
}

test "sources with no name aren't one source because their programs gave them one label" {
  record = each("", "0 @S1@ SOUR\n", "0 @S1@ SOUR\n1 NOTE A loose leaf\n")
  anns = donald(rest: "1 SOUR @S1@\n2 PAGE p. 2\n") + record
  notes = notes_from(anns, anns.replace("12 MAR 1790", "1790"))
  expect notes.filter(it => it.contains(": Source: ")).map(it => it.cut(':').0) == ["Ann", "Neil"]
}

test "a source that has only a transcript doesn't repeat it in every citation" {
  anns = cited_thrice("1 SOUR @S1@\n") + "0 @S1@ SOUR\n1 TEXT Here lies Donald"
  [citation, same, same_again, transcript] =
    notes_from(anns, donald()) else panic("there are three citations and a transcript")
  name = citation.trim_prefix("Ann: Source: ")
  expect name.starts_with("Untitled source S1") and same == citation and same_again == citation
  expect transcript == "Ann: Transcript of {name}: Here lies Donald"
}

test "each researcher's entry in the download points to just their own notes on sources" (
  anns: Books,
  neils: Books,
) {
  records = download_of(file_citing(anns), file_citing(neils))
  for who in ["Ann", "Neil"] {
    [own] =
      records.filter(it => it.value_of("TITL") == "Research of {who}") else panic("there's one")
    signed = records.filter(it => it.tag == "NOTE" and it.value.cut(':').0.contains(who))
    expect own.values_of("NOTE") == signed.map(it => it.label)
  }
}

test "a source's details are found wherever a program puts them" {
  (written, note) = each(
    ("1 DATA\n2 TEXT Born at Uig", "Transcript of Register: Born at Uig"),
    ("1 DATA\n2 NOTE Gaps in 1800", "Note on Register: Gaps in 1800"),
    ("1 NOTE Ask ann@@example.org\n2 CONT first", "Note on Register: Ask ann@example.org\nfirst"),
    ("1 REPO The manse", "Repository of Register: The manse"),
    ("1 REPO\n2 NOTE In private hands", "Note on Register: In private hands"),
    (
      "1 REPO\n2 NAME Uig\n2 CALN 1\n2 CALN 2",
      "Repository of Register: Uig, call number 1, call number 2",
    ),
    ("1 NOTE A copy\n2 SOUR Letter\n3 TEXT Dear Ann", "Note on Register: A copy"),
    ("1 CALN 7", "Call number of Register: 7"),
  )
  file = donald(rest: "1 DEAT\n2 SOUR @S@\n") + "0 @S@ SOUR\n1 TITL Register\n{written}"
  expect read_tree(file, "").tree.source_notes == [note]
}

test "a source that's written out where it's cited keeps its author and every transcript" {
  cited = "1 SOUR Register\n2 AUTH Uig\n2 PAGE 4\n2 DATA\n3 TEXT Born\n3 TEXT Baptized\n"
  expect read_tree(donald(rest: cited), "").tree.records[0].notes
    == ["Source: Register, Uig, 4, Born, Baptized"]
}
