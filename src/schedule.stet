// The days that a server plays, numbered from 1.
import ./day { Day }
import ./schedule_file { Days }
import ./timetable { DayNumber }

pub type Schedule = made_up | own(Days)

pub fn Schedule.day_count(self) -> DayNumber {
  match self {
    :made_up => timetable.day_count
    :own(days) => days.size
  }
}

// The day that has this number, if there is one.
pub fn Schedule.find(self, digits: Str) -> DayNumber? {
  number = try digits.to_int()
  if 1 <= number <= @day_count() { number } else { none }
}

pub fn Schedule.day(self, number: DayNumber) -> Day {
  proved require number <= @day_count()

  match self {
    :made_up => timetable.flight_day(number)
    :own(days) => days[number - 1]
  }
}
