// Any two trees, and any run of decisions about them, for tests that take generated input.
import ./archive { Pair, Side, Tree }
import ./families { archive_of_trees, pair_from, with_marriages }
import ./merge { Choices, Merge, Topic }
import ./record { Id, Kind, Marriage, Record, Sex }

// With so few words, two records often agree, and often nearly do.
pub type Word = blank | plain | fitting | clashing

table text_for(kind: Kind, word: Word) -> Str {
  _           | :blank    => ""
  :given_name | :plain    => "John"
  :given_name | :fitting  => "Iain Angus"
  :given_name | :clashing => "Neil"
  :surname    | :plain    => "MacLeod"
  :surname    | :fitting  => "McLeod"
  :surname    | :clashing => "Munro"
  :date       | :plain    => "1790"
  :date       | :fitting  => "ABT 1791"
  :date       | :clashing => "1820"
  _           | :plain    => "Skye"
  _           | :fitting  => "Kilmuir, Skye"
  _           | :clashing => "Glasgow"
}

// Each number picks a relative from those who fit.
pub data Sketch {
  sex: Sex,
  words: (Word, Word, Word, Word, Word, Word, Word, Word),
  church_words: (Word, Word, Word),
  notes: (Word, Word),
  father: u8,
  mother: u8,
  spouse: u8?,
  marriage: (Word, Word),
}

pub type Sketches = List<Sketch> where it.size <= 8

pub type Step =
  | accept(first: u8, second: u8, choices: Choices)
  | reject(first: u8, second: u8)
  | settle(decision: u8, topic: Topic, side: Side?)
  | join_couple(first: u8, second: u8, is_date: Bool, tick: Side?)
  | undo(decision: u8)

// `marriages` are those of the couple with whom each tree starts.
pub data History {
  first: Sketches,
  second: Sketches,
  marriages: ((Word, Word), (Word, Word)),
  steps: List<Step>,
}

fn marriage_of(words: (Word, Word)) -> Marriage {
  Marriage { date: text_for(:date, words.0), place: text_for(:place, words.1) }
}

// Every tree starts with a couple and their son, so that even a small one has parents to dispute.
fn tree_of(researcher: Str, sketches: [Sketch], marriage: (Word, Word)) -> Tree {
  var marriages: List<(Id, Id, Marriage)> = [(0, 1, marriage_of(marriage))]
  var records: List<Record> = [
    Record { given: "Donald", sex: :male },
    Record { given: "Mary", sex: :female },
    Record { given: "John", sex: :male, father: 0, mother: 1 },
  ]
  for sketch in sketches {
    (given, surname, born, baptized, birthplace, died, deathplace, occupation) = sketch.words
    (baptism_place, buried, burial_place) = sketch.church_words
    notes = [sketch.notes.0, sketch.notes.1].filter(word => word != :blank)
    if sketch.spouse is some(pick) {
      marriages.push((records.size, Int(pick) % records.size, marriage_of(sketch.marriage)))
    }

    records.push(Record {
      given: text_for(:given_name, given),
      surname: text_for(:surname, surname),
      sex: sketch.sex,
      born: text_for(:date, born),
      baptized: text_for(:date, baptized),
      birthplace: text_for(:phrase, birthplace),
      baptism_place: text_for(:place, baptism_place),
      died: text_for(:date, died),
      deathplace: text_for(:phrase, deathplace),
      buried: text_for(:date, buried),
      burial_place: text_for(:place, burial_place),
      occupation: text_for(:phrase, occupation),
      notes: notes.map(word => "Seen at {text_for(:phrase, word)}"),
      father: one_of(records, :male, sketch.father),
      mother: one_of(records, :female, sketch.mother),
    })
  }

  with_marriages(researcher, records, marriages)
}

fn one_of(records: [Record], sex: Sex, pick: u8) -> Id? {
  ids = List.filled_by(records.size, id => id).filter(id => records[id].sex == sex)
  ids.get(Int(pick) % (ids.size + 1))
}

// The work as it stands after every step. A match that's refused is skipped.
pub fn History.play(self) -> Merge {
  var work = Merge(
    archive_of_trees(
      tree_of("Morag", @first, @marriages.0),
      tree_of("Calum", @second, @marriages.1),
    )
  )
  for step in @steps {
    match step {
      :accept(a, b, choices) => work.accept(pair_from(work.archive(), a, b), choices) catch _ {
        continue
      }
      :reject(a, b) => work.reject(pair_from(work.archive(), a, b))
      :settle(at, topic, side) => work.settle(decided(work, at) else continue, topic, side)
      :join_couple(a, b, is_date, tick) => join_couple(edit work, a, b, is_date, tick) catch _ {
        continue
      }
      :undo(at) => work.undo(decided(work, at) else continue)
    }
  }

  work
}

// Joins a marriage from each tree, which accepting pairs at random seldom does.
fn join_couple(edit work: Merge, a: u8, b: u8, is_date: Bool, tick: Side?) {
  (couples, first_size) = (work.archive().marriages.keys(), work.archive().first_size)
  (firsts, seconds) =
    (couples.filter(it => it.one < first_size), couples.filter(it => it.one >= first_size))
  if firsts.is_empty() or seconds.is_empty() { return }
  (first, second) = (firsts[Int(a) % firsts.size], seconds[Int(b) % seconds.size])
  partners = [Pair.of(first.one, second.one), Pair.of(first.other, second.other)]
  for pair in partners {
    if not work.matching.has(pair) { work.accept(pair, Map()) }
  }

  work.settle(
    partners[1],
    :marriage(partners[0], if is_date { :married } else { :marriage_place }),
    tick,
  )
}

fn decided(work: Merge, pick: u8) -> Pair? {
  work.decisions.keys().get(Int(pick) % (work.decisions.size + 1))
}
