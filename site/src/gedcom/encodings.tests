import ./reader { read_tree }

test "each usual encoding is read" {
  expect decode([0xEF, 0xBB, 0xBF, 0xC3, 0xB2]) == "ò" and decode([0xF2]) == "ò"
  expect decode([0xFF, 0xFE, 0xF2, 0]) == "ò" and decode([0xFE, 0xFF, 0, 0xF2]) == "ò"
}

fn name_in(charset: Str, name: [u8], rest: [u8] = []) -> Text {
  bytes = concat(["0 HEAD\n1 CHAR {charset}\n0 @I@ INDI\n1 NAME ", name, "\n", rest])
  read_tree(decode(bytes), "").tree.records[0].given
}

test "a Gaelic name arrives in the encoding that the file declares" {
  expect name_in("ANSEL", concat(["D", [0xE1], "omhnall"])) == "Dòmhnall"
  expect name_in("ANSI", concat(["M", [0x92], "Le", [0xF2], "id"])) == "M’Leòid"
  expect name_in("MACINTOSH", concat(["M", [0x88], "iri"])) == "Màiri"
  expect name_in("IBMPC", concat(["M", [0x85], "iri"])) == "Màiri"
}

test "a name in ANSEL arrives with its own letters" {
  (written, name) = each(
    (concat(["M", [0xE8], "uller"]), "Müller"),
    (concat(["Fran", [0xF0], "coise"]), "Françoise"),
    (concat(["C", [0xE3], "ot", [0xE2], "e"]), "Côté"),
    (concat(["Mu", [0xE4], "noz"]), "Muñoz"),
    (concat(["S", [0xB2], "ren"]), "Søren"),
    (concat(["Dvo", [0xE9], "r", [0xE2], "ak"]), "Dvořák"),
    (concat([[0xEA], "Asa"]), "Åsa"),
    (concat(["B", [0xE5], "erzi", [0xF0], "n", [0xE9], "s"]), "Bērziņš"),
    (concat(["Erdo", [0xE6], "gan"]), "Erdoğan"),
    (concat([[0xE7], "Zaneta"]), "Żaneta"),
    (concat(["Erd", [0xEE], "os"]), "Erdős"),
    (concat(["Wa", [0xB1], [0xF1], "esa"]), "Wałęsa"),
    (concat(["Nguy", [0xE3], [0xE4], "en Th", [0xF2], "i H", [0xE0], "ai"]), "Nguyễn Thị Hải"),
  )
  expect name_in("ANSEL", written) == name
}

test "a note that's folded inside a letter doesn't garble the whole file" {
  expect name_in("UTF-8", "Dòmhnall", rest: concat(["1 NOTE ", [0xC3], "\n2 CONC ", [0xB2]]))
    == "Dòmhnall"
}

type Letter = a | a_grave | e_acute | o_grave

// The bytes are from each encoding's own table.
table bytes_for(charset: Str, letter: Letter) -> List<u8> {
  _           | :a       => [0x61]
  "ANSEL"     | :a_grave => [0xE1, 0x61]
  "ANSEL"     | :e_acute => [0xE2, 0x65]
  "ANSEL"     | :o_grave => [0xE1, 0x6F]
  "MACINTOSH" | :a_grave => [0x88]
  "MACINTOSH" | :e_acute => [0x8E]
  "MACINTOSH" | :o_grave => [0x98]
  "IBMPC"     | :a_grave => [0x85]
  "IBMPC"     | :e_acute => [0x82]
  "IBMPC"     | :o_grave => [0x95]
  "UTF-8"     | :a_grave => [0xC3, 0xA0]
  "UTF-8"     | :e_acute => [0xC3, 0xA9]
  "UTF-8"     | :o_grave => [0xC3, 0xB2]
  _           | :a_grave => [0xE0]
  _           | :e_acute => [0xE9]
  _           | :o_grave => [0xF2]
}

test "any name arrives as it was written, in any encoding, wherever it's folded" (
  letters: [Letter],
  fold: u8,
) {
  (charset, newline) =
    (each("UTF-8", "ANSEL", "ANSI", "MACINTOSH", "IBMPC"), each("\n", "\r\n", "\r"))
  name = letters.flat_map(letter => bytes_for(charset, letter))
  at = Int(fold) % (name.size + 1)
  folded = concat([name[..at], "{newline}2 CONC ", name[at..]])
  expect name_in(charset, folded)
    == letters.map(letter => ["a", "à", "é", "ò"][Int(letter)]).join("")
}
