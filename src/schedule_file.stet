// Reads an airline's own schedule, in the format that README.md describes.
import ./day {
  Airport, Bases, Day, Leg, LegLimit, Minute, MinuteLimit, Rules, TurnMinutes, max_legs,
  minutes_per_day,
}

pub const max_bytes = 2 << 20
const max_days = 366
const separators = ascii_set(" \t,")

pub type Days = List<Day> where 1 <= it.size <= max_days

// Why a file is refused. Lines are counted from 1.
pub data Mistake { line_number: Int?, problem: Problem }

pub type Problem =
  | unknown_line
  | not_an_airport(Text)
  | not_a_time(Text)
  | same_airports
  | lands_too_soon
  | bad_setting(Setting)
  | repeated_setting(Setting)
  | leg_before_day
  | too_many_legs
  | too_many_days
  | no_legs
  | no_bases
  | no_days

pub table Setting | range: Literal {
  bases           | "1 to 8 different airports, of three letters each"
  turn            | "one number of minutes, from 5 to 240"
  duty            | "one length of time, from 1:00 to 48:00"
  flying          | "one length of time, from 1:00 to 48:00"
  legs            | "one number, from 1 to 99"
}

Problem is Shown {
  fn text(self) -> LogLine {
    match self {
      :unknown_line => "expected day by itself, a setting, or a leg such as PHX 22:40 SLC 00:20+1"
      :not_an_airport(word) => "an airport is three letters, and {word} isn't"
      :not_a_time(word) => "a time is 0:00 to 23:59, with +1 for the next day, and {word} isn't"
      :same_airports => "a leg's two airports must differ"
      :lands_too_soon => "a leg must land later than it leaves. A time after midnight needs +1"
      :bad_setting(setting) => "the setting {setting.name} takes {setting.range}"
      :repeated_setting(setting) => "the setting {setting.name} is given twice"
      :leg_before_day => "this leg comes before the first day"
      :too_many_legs => "a day can have {max_legs} legs at most"
      :too_many_days => "a schedule can have {max_days} days at most"
      :no_legs => "this day has no legs"
      :no_bases => "this day has no bases"
      :no_days => "the schedule has no days"
    }
  }
}

// The settings that are given in one place: before the first day, or inside a day.
type Settings {
  bases: Bases? = none,
  turn: TurnMinutes? = none,
  duty: MinuteLimit? = none,
  flying: MinuteLimit? = none,
  legs: LegLimit? = none,
}

// A day whose last line may be still to come.
type OpenDay { line_number: Int, settings: Settings = Settings {}, legs: List<Leg> = [] }
  claim @legs.size <= max_legs

pub fn parse(text: Str) -> Days fails Mistake {
  var common = Settings {}, days = List<Day>(), open: OpenDay? = none
  for at, line in text.lines() {
    words = line.split_in(separators).filter(word => not word.is_empty())
    if words.is_empty() or line.starts_with("#") { continue }

    line_number = at + 1
    if words.size == 1 and words[0].equals_no_case_ascii("day") {
      if open is some(day) { days.push(day.finish(common)) }
      if days.size == max_days { fail Mistake { line_number, problem: :too_many_days } }
      open = OpenDay { line_number }
    } else {
      read_line(words, edit common, edit open) catch problem {
        fail Mistake { line_number, problem }
      }
    }
  }

  last = open else fail Mistake { line_number: none, problem: :no_days }
  days.push(last.finish(common))
  days
}

// Reads a setting or a leg into the open day. Before the first day, a setting is common to all.
fn read_line(words: [Str], edit common: Settings, edit open: OpenDay?) fails Problem {
  require not words.is_empty()

  if Setting.from_name(words[0].lower_ascii()) is some(setting) {
    edit settings = if edit open is some(day) { day.settings } else { common }
    return settings.set(setting, words[1..])
  }

  leg = parse_leg(words)
  edit day = open else fail Problem.leg_before_day
  if day.legs.size == max_legs { fail Problem.too_many_legs }
  day.legs.push(leg)
}

fn OpenDay.finish(self, common: Settings) -> Day fails Mistake {
  if @legs.is_empty() {
    fail Mistake { line_number: @line_number, problem: :no_legs }
  }

  bases = (@settings.bases else common.bases)
    else fail Mistake { line_number: @line_number, problem: :no_bases }

  usual = Rules { bases }
  Day.new(@legs, Rules {
    bases,
    min_turn_minutes: @settings.turn else common.turn else usual.min_turn_minutes,
    max_minutes_on_duty: @settings.duty else common.duty else usual.max_minutes_on_duty,
    max_minutes_flying: @settings.flying else common.flying else usual.max_minutes_flying,
    max_legs_flown: @settings.legs else common.legs else usual.max_legs_flown,
  })
}

fn Settings.set(edit self, setting: Setting, values: [Str]) fails Problem {
  match (setting, values) {
    (:bases, _) => set_once(edit @bases, parse_bases(values), setting)
    (:turn, [word]) => set_once(edit @turn, parse_turn(word), setting)
    (:duty, [word]) => set_once(edit @duty, parse_minute_limit(word), setting)
    (:flying, [word]) => set_once(edit @flying, parse_minute_limit(word), setting)
    (:legs, [word]) => set_once(edit @legs, parse_leg_limit(word), setting)
    else => fail Problem.bad_setting(setting)
  }
}

fn set_once<T>(edit slot: T?, take value: T?, setting: Setting) fails Problem {
  if slot is not none { fail Problem.repeated_setting(setting) }
  if value is none { fail Problem.bad_setting(setting) }
  slot = value
}

fn parse_bases(words: [Str]) -> Bases? {
  var bases = List<Airport>()
  for word in words {
    base = try Airport.parse(word)
    if bases.has(base) { return none }
    bases.push(base)
  }

  Bases.of(bases)
}

fn parse_turn(word: Str) -> TurnMinutes? { TurnMinutes.of(try word.parse_digits(10)) }
fn parse_minute_limit(word: Str) -> MinuteLimit? { MinuteLimit.of(try parse_minutes(word)) }
fn parse_leg_limit(word: Str) -> LegLimit? { LegLimit.of(try word.parse_digits(10)) }

fn parse_leg(words: [Str]) -> Leg fails Problem {
  [origin, departure, destination, arrival] = words else fail Problem.unknown_line
  from = Airport.parse(origin) else fail Problem.not_an_airport(origin)
  departs = parse_time(departure) else fail Problem.not_a_time(departure)
  to = Airport.parse(destination) else fail Problem.not_an_airport(destination)
  arrives = parse_time(arrival) else fail Problem.not_a_time(arrival)
  if from == to { fail Problem.same_airports }
  if arrives <= departs { fail Problem.lands_too_soon }
  Leg { from, to, departs, arrives }
}

fn parse_time(word: Str) -> Minute? {
  next_day = word.strip_suffix("+1")
  minute = try parse_minutes(next_day else word)
  if minute >= minutes_per_day { return none }
  if next_day is none { minute } else { minutes_per_day + minute }
}

// Reads H:MM or HH:MM.
fn parse_minutes(word: Str) -> Size? {
  (hours, rest) = word.cut(':')
  minutes = try rest
  if hours.size > 2 or minutes.size != 2 { return none }
  (try hours.parse_digits_max(10, 99)) * 60 + (try minutes.parse_digits_max(10, 59))
}
