import ../evidence/profiles { profiles_of }
import ../examples { Example }
import ../rules/archive { Pair }

fn picture_of(work: Merge) -> Picture { draw(work, profiles_of(work.archive()), []) }

fn lines_to(work: Merge, id: Id) -> List<Text> {
  found = picture_of(work).lines.filter(line => line.to == id)
  found.map(
    line => "{line.tie.name} {line.credit.name} {line.from.map(it => work.record(it).given).join("+")}"
  )
}

test "a disputed mother is drawn as a question until she's chosen" {
  var work = Merge(Example.macleods.archive())
  expect lines_to(work, 11) == ["descent first Donald+Mary"]
  sons = Pair { first: 11, second: 25 }
  work.accept(Pair { first: 4, second: 20 }, Map())
  work.accept(sons, Map())
  expect lines_to(work, 11)
    == ["descent both Donald", "question first Mary", "question second Jessie"]
  work.settle(sons, :parent(:mother), :second)
  expect lines_to(work, 11) == ["descent both Donald", "descent second Jessie"]
}

test "a line runs from between the parents to the top of their child" {
  drawn = picture_of(Merge(Example.macleods.archive()))
  for line in drawn.lines {
    if line.tie != :descent { continue }
    start = line.from.sum(id => drawn.middles[id].x) / line.from.size
    expect line.path.starts_with("M{start} {drawn.middles[line.from[0]].y}V")
    expect line.path.ends_with(" {drawn.middles[line.to].x} {drawn.middles[line.to].y - 36}")
  }
}

test "a joined person's two cards are in one place, and say the same" {
  var work = Merge(Example.macleods.archive())
  work.accept(Pair { first: 11, second: 25 }, Map())
  [under, over] =
    picture_of(work).cards.filter(card => card.person == 11) else panic("he has two records")
  expect over == Card { ..under, record: 11 }
  expect "{over.given} {over.years} {over.credit.name}" == "Alexander 1821–1904 both"
}

test "a line that skips a row passes behind nobody" {
  drawn = picture_of(Merge(Example.campbells.archive()))
  [gap] = drawn.lanes[(12, 15)] else panic("one row lies between the innkeeper and Colin")
  expect drawn.middles.all((_, it) => it.y != gap.y or (it.x - gap.x).abs() > card_width)
  expect drawn.lines.any(line => line.to == 15 and line.path.contains(" {gap.x} {gap.y - 36}V"))
}

test "a marriage is drawn once, in the color of those who recorded it" {
  var work = Merge(Example.macleods.archive())
  work.accept(Pair { first: 4, second: 20 }, Map())
  work.accept(Pair { first: 8, second: 23 }, Map())
  expect lines_to(work, 8) == ["marriage both Donald"]
  expect lines_to(work, 22) == ["marriage second Donald"]
}
