import ../evidence/conflicts { open_conflicts }
import ../evidence/profiles { profiles_of }
import ./archive { Tree }
import ./families { archive_of_trees, man, with_marriages, woman }
import ./merge { Choices }
import ./record { Marriage }

// Donald marries two Marys. Neil lists the three the other way round, and differs on everything.
table Partner | first: Id | second: Id {
  donald      | 0         | 5
  mary        | 1         | 4
  second_mary | 2         | 3
}

fn Partner.pair(self) -> Pair { Pair { first: @first, second: @second } }

type Wife = Partner where it != :donald

fn written(side: Side, wife: Wife) -> Marriage {
  Marriage { date: "18{Int(wife)}{Int(side)}", place: "Kirk {Int(wife)}{Int(side)}" }
}

fn two_marys() -> Merge {
  people = [man("Donald"), woman("Mary"), woman("Mary")]
  anns = [(0, 1, written(:first, :mary)), (0, 2, written(:first, :second_mary))]
  neils = [(2, 1, written(:second, :mary)), (2, 0, written(:second, :second_mary))]
  Merge(
    archive_of_trees(
      with_marriages("Ann", people, anns),
      with_marriages("Neil", people.reversed(), neils),
    )
  )
}

data Tick { wife: Wife, is_date: Bool, side: Side }

fn Tick.fact(self) -> Fact {
  if @is_date { :married } else { :marriage_place }
}

// The marriage as it's named on the husband's page, or on the wife's.
fn Tick.topic(self, is_his: Bool) -> Topic {
  :marriage(if is_his { @wife.pair() } else { Partner.donald.pair() }, @fact())
}

type Deed = join(Partner, Tick?) | undo(Partner) | settle(Tick, is_his: Bool, is_taken_back: Bool)

// What the members would expect, going by the ticket's words.
data Expected { joined: Set<Partner> = Set(), chosen: Map<(Partner, Fact), Side> = Map() }

fn Expected.are_one(self, wife: Partner) -> Bool { @joined.has(:donald) and @joined.has(wife) }

fn Expected.choose(edit self, tick: Tick) {
  if @are_one(tick.wife) { @chosen[(tick.wife, tick.fact())] = tick.side }
}

// `asked` is the tree whose record of the wife is asked about.
fn Expected.versions(self, wife: Wife, fact: Fact, asked: Side) -> List<Text> {
  kept = @chosen.get((wife, fact)) else Side.first
  sides: List<Side> = if @are_one(wife) { [kept, kept.other()] } else { [asked] }
  sides.map(side => "{written(side, wife).fact(fact)} from {side.name}")
}

fn versions(found: Detail?) -> List<Text> {
  [found?.kept, found?.other].filter_map(it => it).map(it => "{it.text} from {it.credit.name}")
}

fn play(edit work: Merge, edit expected: Expected, deed: Deed) {
  match deed {
    :join(who, ticked) => {
      if not expected.joined.add(who) { return }
      var choices: Choices = Map()
      if ticked is some(tick) and (who == :donald or who == tick.wife) {
        choices[tick.topic(who == :donald)] = tick.side
        expected.choose(tick)
      }

      work.accept(who.pair(), choices)
    }
    :undo(who) => {
      work.undo(who.pair())
      expected.joined.swap_remove(who)
      expected.chosen.retain((about, _) => who != :donald and who != about.0)
    }
    :settle(tick, is_his, is_taken_back) => {
      who: Partner = if is_his { :donald } else { tick.wife }
      work.settle(who.pair(), tick.topic(is_his), if is_taken_back { none } else { tick.side })
      expected.choose(tick)
      if is_taken_back { expected.chosen.swap_remove((tick.wife, tick.fact())) }
    }
  }
}

test "whatever is joined, chosen or undone, each marriage has its own couple and its own choices" (
  deeds: [Deed],
) {
  var work = two_marys(), expected = Expected {}
  known = profiles_of(work.archive())
  wives: List<Wife> = [:mary, :second_mary]
  for deed in deeds {
    play(edit work, edit expected, deed)
    for wife in wives {
      for side in Side.all {
        (him, her) = (Partner.donald.pair().on(side), wife.pair().on(side))
        for fact in marriage_facts {
          expect versions(marriage_detail(work, him, her, fact))
            == expected.versions(wife, fact, side)
          expect marriage_detail(work, her, him, fact) == marriage_detail(work, him, her, fact)
        }
      }
    }

    made_one = wives.count(wife => expected.are_one(wife))
    expect details_of_marriages_under(work, 0).size
      == 2 * if expected.joined.has(:donald) { 4 - made_one } else { 2 }
    expect open_conflicts(work, known).size == 2 * made_one - expected.chosen.size
    expect conflicts.disputes(work, known).size == made_one
  }
}

test "a saved choice about a marriage is refused unless both partners are joined" {
  var work = two_marys()
  for who in [Partner.donald, :mary] { work.accept(who.pair(), Map()) }
  work.settle(Partner.mary.pair(), :marriage(Partner.donald.pair(), :married), :second)
  chosen = copy work.marriage_choices
  expect Merge.resume(work.archive(), work.decisions, chosen)?.marriage_choices == chosen
  work.undo(each(Partner.donald, Partner.mary).pair())
  expect Merge.resume(work.archive(), work.decisions, chosen) is none
}
