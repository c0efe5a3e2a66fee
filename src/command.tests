import ./samples { adding }

test "commands are read in either case, with any spacing" {
  expect parse(" \t") is none
  expect parse("JOIN Ann2") == :join("Ann2")
  expect parse("  add  b 1 D4\td9 ") == :play(:change(1, adding([1, -4, -9])))
  expect parse("remove Z 4 d9") == :play(:change(25, :remove([4, 9])))
  expect parse("move A d9 1") == :play(:change(0, :move(9, 1)))
  expect parse("clear a") == :play(:change(0, :clear))
  expect parse("Commit") == :play(:commit)
  expect parse("Day 0070") == :day("70")
  expect parse("day 000") == :day("0")
}

test "a command with the wrong arguments gets its usage" {
  line = each(
    "join",
    "join ann lee",
    "join *ann",
    "join abcdefghijklmnopq",
    "add",
    "add A",
    "add AB 1",
    "add 1 2",
    "add [ 2",
    "add A -1",
    "add A d",
    "add A 1 x",
    "add A 9223372036854775808",
    "remove A",
    "move A 1",
    "move A 1 d2",
    "clear",
    "clear A 1",
    "commit A",
    "day +1",
    "day 1.0",
    "day d1",
  )
  expect parse(line) fails :usage(_)
}

expect parse("fly A 1") fails :unknown_command
