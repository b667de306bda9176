test "a burial stands in for a death that's missing or can't be read, and for no other" {
  expect years("1816", "", "", "3 JAN 1817") == "1816–1817"
  expect years("", "1816", "in infancy", "3 JAN 1817") == "1816–1817"
  expect years("", "", "", "3 JAN 1817") == "bur. 1817"
  expect years("1816", "", "30 DEC 1816", "3 JAN 1817") == "1816–1816"
  expect years("", "", "30 DEC 1816", "3 JAN 1817") == "d. 1816"
  expect years("1816", "", "", "Martinmas") == "b. 1816"
}
