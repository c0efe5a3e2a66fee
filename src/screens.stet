// The text that planners read. No text here ends in a newline.
import ./day { Airport, Day, Leg }

fn clock(minute: Int) -> Text { "{(minute / 60).zero_pad(2)}:{(minute % 60).zero_pad(2)}" }

fn route(leg: Leg) -> Text {
  "{leg.from.code} {clock(leg.departs)} - {leg.to.code} {clock(leg.arrives)}"
}

fn bases() -> Text {
  Airport.all.filter(airport => airport.is_base).map(airport => airport.code).join(" and ")
}

pub fn timetable(day: Day) -> Text {
  var lines: List<Text> = ["{day.legs.size()} legs. The crew bases are {bases()}."]
  for at, leg in day.legs.values { lines.push("{"{at + 1}".pad_start(4)}  {route(leg)}") }
  lines.join("\n")
}
