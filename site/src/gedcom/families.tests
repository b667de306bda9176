import ../helpers/files { family, person, three_people }
import ./reader { read_tree }

test "a link is kept even if only the person's own record has it" {
  file = person("D", "Donald", rest: "1 SEX M\n1 FAMS @F@")
    + person("M", "Mary")
    + person("J", "Janet", rest: "1 FAMC @F@")
    + "0 @F@ FAM\n1 WIFE @M@"
  [donald, _, janet] = read_tree(file, "").tree.records else panic("three people were listed")
  expect janet.father == 0 and janet.mother == 1 and donald.spouses == [1]
}

test "even if that's a man whose sex is known only from an earlier family" {
  file = three_people + person("N", "Neil", rest: "1 FAMS @G@")
  (earlier, later) = (family("F", "N", "", ["D"]), family("G", "", "M", ["J"]))
  expect read_tree(file + earlier + later, "").tree.records[2].father == 3
  expect read_tree(file + later + earlier, "").tree.records[2].father is none
}
