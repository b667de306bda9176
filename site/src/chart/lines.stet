// The lines between the cards of a picture.
import ../rules/joined { Credit, Link }
import ../rules/merge { Merge }
import ../rules/record { Id, Role }
import ./picture { Picture, Point, card_height, row_height, slot_width }

const bracket_depth = 12

pub type Tie = marriage | descent | question

// `from` has the parents, or one spouse, and `to` is the child, or the other spouse.
pub data Line { path: Text, tie: Tie, credit: Credit, from: List<Id>, to: Id }

pub fn lines_of(work: Merge, drawn: Picture, id: Id) -> List<Line> {
  marriages(work, drawn, id) + descents(work, drawn, id) + questions(work, drawn, id)
}

fn on_chart(drawn: Picture, links: [Link]) -> List<Link> {
  links.filter(link => drawn.middles.has(link.person))
}

fn marriages(work: Merge, drawn: Picture, id: Id) -> List<Line> {
  later = on_chart(drawn, joined.spouses(work, id)).filter(link => link.person > id)
  later.map(link => {
    path = marriage_path(drawn.middles[id], drawn.middles[link.person])
    Line { path, tie: :marriage, credit: link.credit, from: [id], to: link.person }
  })
}

// A child hangs from their parents' marriage if the same research supplied both parents.
fn descents(work: Merge, drawn: Picture, id: Id) -> List<Line> {
  parents = on_chart(drawn, Role.all.filter_map(role => joined.parent(work, id, role)))
  if parents is [father, mother] and father.credit == mother.credit {
    (his, hers) = (drawn.middles[father.person], drawn.middles[mother.person])
    are_married = joined.spouses(work, father.person).any(link => link.person == mother.person)
    if are_married and his.y == hers.y {
      path = path_down(drawn, knot(his, hers), father.person, id)
      from: List<Id> = [father.person, mother.person]
      return [Line { path, tie: :descent, credit: father.credit, from, to: id }]
    }
  }

  parents.map(link => line_from(drawn, link, id, :descent))
}

fn questions(work: Merge, drawn: Picture, id: Id) -> List<Line> {
  open = Role.all.filter(role => joined.parent(work, id, role) is none)
  named = open.flat_map(role => joined.unchosen_parents(work, id, role))
  on_chart(drawn, named).map(link => line_from(drawn, link, id, :question))
}

fn line_from(drawn: Picture, parent: Link, child: Id, tie: Tie) -> Line {
  path = path_down(drawn, drawn.middles[parent.person], parent.person, child)
  Line { path, tie, credit: parent.credit, from: [parent.person], to: child }
}

fn are_neighbors(a: Point, b: Point) -> Bool {
  a.y == b.y and (a.x - b.x).abs() < slot_width * 3 / 2
}

// A couple who aren't neighbors are linked by a bracket that passes under those between them.
fn marriage_path(a: Point, b: Point) -> Text {
  if are_neighbors(a, b) { "M{a.x} {a.y}H{b.x}" } else { "M{a.x} {a.y}V{knot(a, b).y}H{b.x}V{b.y}" }
}

// The point on a marriage's line that its children hang from.
fn knot(father: Point, mother: Point) -> Point {
  if are_neighbors(father, mother) { return Point { x: (father.x + mother.x) / 2, y: mother.y } }
  Point { x: mother.x, y: max(father.y, mother.y) + card_height / 2 + bracket_depth }
}

// Runs straight down through each row, and sweeps across only between the rows.
fn path_down(drawn: Picture, start: Point, parent: Id, child: Id) -> Text {
  var path = "M{start.x} {start.y}", at = start
  for next in (drawn.lanes.get((parent, child)) else []) + [drawn.middles[child]] {
    (bottom, top) = (max(at.y, next.y - row_height + card_height / 2), next.y - card_height / 2)
    bend = (top - bottom) * 3 / 4
    path += "V{bottom}C{at.x} {bottom + bend} {next.x} {top - bend} {next.x} {top}"
    at = next
  }

  path
}
