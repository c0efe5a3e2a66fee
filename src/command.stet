// Reads the commands that planners type. Only a name's case matters.
import ./plan { Change, Letter, Pick }

// The rival sees a name, so it can't hold anything that might pass for a message.
pub type Name = Text where 1 <= it.size <= 16 and it.bytes.all(c => c.is_letter() or c.is_digit())

pub type Command =
  | help
  | rules
  | join(Name)
  | resume(key: Text)
  | result
  | again
  | day(digits: Text)  // A refusal repeats the number, even if it's too large for an Int.
  | quit
  | play(Move)

// A command that reads, edits or commits the planner's own plan.
pub type Move = show_legs | show_plan | change(Letter, Change) | commit

pub type ParseError = unknown_command | usage(Text)

// Returns none for a blank line.
pub fn parse(line: Str) -> Command? fails ParseError {
  words = line.words().list()
  verb = (try words.first()).lower_ascii()
  form = usage(verb) else fail ParseError.unknown_command
  parse_arguments(verb, words[1..]) else fail ParseError.usage(form)
}

table usage(verb: Str) -> Str? {
  "join"   => "join NAME, with up to 16 letters and digits"
  "resume" => "resume KEY, with the key that you got when you joined"
  "add"    => "add PAIRING LEG..., as in: add A 1 d4 9"
  "remove" => "remove PAIRING LEG..., as in: remove A 4"
  "move"   => "move PAIRING LEG POSITION, as in: move A 9 1"
  "clear"  => "clear PAIRING, as in: clear A"
  "day"    => "day NUMBER, as in: day 3"
  "help" or "rules" or "legs" or "plan" or "commit" or "result" or "again" or "quit" => "that command takes nothing after it"
  else     => none
}

fn parse_arguments(verb: Str, arguments: [Str]) -> Command? {
  match (verb, arguments) {
    ("help", []) => :help
    ("rules", []) => :rules
    ("join", [name]) => :join(try Name.of(name))
    ("resume", [key]) => :resume(key.lower_ascii())
    ("result", []) => :result
    ("again", []) => :again
    ("day", [number]) => :day(try parse_digits(number))
    ("quit", []) => :quit
    ("legs", []) => :play(:show_legs)
    ("plan", []) => :play(:show_plan)
    ("commit", []) => :play(:commit)
    (_, [letter, ..]) =>
      :play(:change(try parse_letter(letter), try parse_change(verb, arguments[1..])))
    else => none
  }
}

fn parse_change(verb: Str, arguments: [Str]) -> Change? {
  match (verb, arguments) {
    ("add", [_, ..]) => :add(try parse_picks(arguments))
    ("remove", [_, ..]) => :remove((try parse_picks(arguments)).map(pick => pick.number))
    ("move", [leg, position]) => :move((try parse_pick(leg)).number, try parse_number(position))
    ("clear", []) => :clear
    else => none
  }
}

fn parse_letter(word: Str) -> Letter? {
  [letter] = word.bytes else return none
  Letter.of(Int(letter.lower_ascii()) - 'a')
}

fn parse_picks(words: [Str]) -> List<Pick>? {
  var picks = List<Pick>()
  for word in words { picks.push(try parse_pick(word)) }
  picks
}

// Reads `7` as flying leg 7, and `d7` as riding it.
fn parse_pick(word: Str) -> Pick? {
  match word.lower_ascii().strip_prefix("d") {
    some(number) => Pick { number: try parse_number(number), role: :deadhead }
    none => Pick { number: try parse_number(word), role: :flying }
  }
}

fn parse_number(word: Str) -> Int? { Int.of(try word.to_u64()) }

// Reads a number of any length, and drops its leading zeros.
fn parse_digits(word: Str) -> Text? {
  if not word.bytes.all(byte => byte.is_digit()) { return none }
  start = word.bytes.find_where(byte => byte != '0') else return "0"
  word.last_bytes(word.size - start)
}
