// Turns the joined tree into cards and lines, measured in pixels.
import ../evidence/profiles { Profile }
import ../rules/details { kept_text }
import ../rules/joined { Credit }
import ../rules/merge { Merge }
import ../rules/record { Id }
import ../wording
import ./kin
import ./layout { Place }
import ./lines { Line }

pub const card_width = 104
pub const card_height = 72
pub const slot_width = 120
pub const row_height = 156

const most_people = 120

// In a crowd, two people who are being compared would be too far apart to see together.
const crowd = 40
const close_family = 24

pub data Point { x: Int, y: Int }

// Each record has a card, so that when two are joined, one can be seen to slide under the other.
pub data Card {
  key record: Id,
  person: Id,
  middle: Point,
  credit: Credit,
  given: Text,
  surname: Text,
  years: Text,
}

pub data Picture {
  middles: Map<Id, Point> = Map(),
  lanes: Map<(Id, Id), List<Point>> = Map(),
  cards: List<Card> = [],
  lines: List<Line> = [],
}

pub fn draw(work: Merge, known: [Profile], around: [Id], is_comparing: Bool = false) -> Picture {
  limit = if is_comparing and joined.people(work).size > crowd { close_family } else { most_people }
  chosen = kin.choose_people(work, known, around, limit)
  laid = layout.lay_out(kin.kin_of(work, known, chosen))
  var drawn = Picture {}
  for id, place in laid.places { drawn.middles[id] = point_at(place) }
  for link, places in laid.lanes { drawn.lanes[link] = places.map(point_at) }
  for id in chosen {
    drawn.cards += cards_of(work, id, drawn.middles[id])
    drawn.lines += lines.lines_of(work, drawn, id)
  }

  // The first tree's cards come last, and so are on top.
  drawn.cards.sort_by(card => -card.record)
  drawn
}

fn point_at(place: Place) -> Point {
  x = (place.slot * F64(slot_width)).round().to_int() else panic("slots are finite")
  Point { x, y: place.row * row_height }
}

fn cards_of(work: Merge, person: Id, middle: Point) -> List<Card> {
  joined.records_of(work, person).map(source => Card {
    record: source,
    person,
    middle,
    credit: joined.credit_for(work, person),
    given: shortened(kept_text(work, person, :given), 11),
    surname: shortened(kept_text(work, person, :surname), 14),
    years: wording.lifespan(work, person),
  })
}

fn shortened(name: Str, most: Int) -> Text {
  if name.is_empty() { return "?" }
  if name.char_count() <= most { name } else { "{name.first_chars(most - 2).trim()}…" }
}
