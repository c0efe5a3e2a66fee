import ./command

test "every example in the help is a command" {
  for line in commands.lines() { expect command.parse(line.first_bytes(15)) is not none }
}
