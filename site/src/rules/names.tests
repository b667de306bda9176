fn given(a: Str, b: Str) -> Likeness { Name.given(a).compare(Name.given(b)) }

fn surname(a: Str, b: Str) -> Likeness { Name.surname(a).compare(Name.surname(b)) }

test "a surname is known in any spelling" {
  for other in ["McLeod", "M'Leod", "M’Leod", "Macleod", "Mac Leod", "MacLeòid"] {
    expect surname("MacLeod", other) == :respelled
  }

  expect surname("Matheson", "Mathieson") == :respelled
  expect surname("Nicolson", "Nicholson") == :respelled
  expect surname("Campbell", "Caimbeul") == :translated
}

test "a given name is known in its Gaelic and pet forms" {
  expect given("John", "Iain") == :translated and given("Dòmhnall", "Daniel") == :translated
  expect given("Margaret", "Peggy") == :translated and given("Katherine", "Catherine") == :respelled
  expect given("John", "John Angus") == :partial and given("John", "John") == :same
}

test "names that only look alike are different" {
  expect given("Donald", "Ronald") == :different and given("Jean", "Joan") == :different
  expect given("Janet", "Jane") == :different and given("Mary", "Marion") == :different
  expect surname("MacLeod", "MacLean") == :different
  expect surname("MacDonald", "MacRonald") == :different
}

test "a missing name is no evidence, even against another" {
  name = each("", "?", "Unknown", "NN", "Living", "PRIVATE", "[Living]", "()")
  expect given(name, name) == :unknown and surname(name, "MacLeod") == :unknown
}

test "a bare title matches only itself, and is never a different name" {
  expect given("Mrs", "Mrs") == :same and given("Mrs", "MRS.") == :respelled
  expect given("Mrs", "Mr") == :unknown and given("Mary", "Mrs") == :unknown
}

test "a name or a title says more than a hidden name, which says more than a missing one" {
  words = ["Mary", "Mrs", "Living", "Unknown"]
  covered =
    words.map(one => words.filter(other => Name.given(one).covers(Name.given(other))).join(" "))
  expect covered == ["Mary Living Unknown", "Mrs Living Unknown", "Living Unknown", "Unknown"]
}

test "no form belongs to two names" {
  for number, line in name_forms.given_names.lines() {
    for form in line.words() {
      expect (form, Name.given(form).family) == (form, some(number))
    }
  }
}

const clans = """
  Beaton Buchan Buchanan Cameron Campbell Chisholm Davidson Farquharson Ferguson Forbes Fraser
  Gillies Gordon Graham Grant Gunn Henderson Lamont MacAlister MacAlpine MacArthur MacAskill
  MacAulay MacBain MacBeth MacCallum MacColl MacCrimmon MacCuish MacDonald MacDougall MacDuff
  MacEachern MacEwan MacFadyen MacFarlane MacGillivray MacGregor MacInnes MacIntosh MacIntyre
  MacIsaac MacIver MacKay MacKellar MacKenna MacKenzie MacKinlay MacKinnon MacLachlan MacLaren
  MacLean MacLellan MacLennan MacLeod MacMillan MacMullin MacNab MacNair MacNaughton MacNeil
  MacPhail MacPhee MacPherson MacQuarrie MacQueen MacRae MacRaild MacSween MacTavish Martin
  Matheson Menzies Morrison Munro Murchison Murray Nicolson Robertson Robinson Ross Stewart
  """

test "no clan's name is taken for another's" {
  all = clans.words().list()
  expect all.flat_map(
    one => all
      .filter(other => one < other and surname(one, other).is_alike())
      .map(other => "{one} {other}")
  ) == []
}

test "a title changes nothing about which names are alike, and an initial proves nothing" {
  title = each("Rev.", "Rev. Dr", "Sir", "Capt.", "Col", "Lady", "Mrs")
  firsts = name_forms.given_names.lines().map(line => Text(line.cut(' ').0))
  for one in firsts {
    for other in firsts {
      expect given("{title} {one}", other).is_alike() == (one == other)
      expect given("{title} {one}", "{title} {other}").is_alike() == (one == other)
    }

    expect given("{one[..1]}.", one) == :unknown and given("Z.", one) == :different
  }
}
