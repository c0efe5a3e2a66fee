// Compares the room's changes of day with a plain model, on a schedule of three days.
import ./lobby { ClientId }
import ./room { Event, Room }
import ./schedule_file

type Person = Int where 0 <= it <= 1
type Number = Int where 0 <= it <= 4
type Action = day(Number) | again | commit | quit | join | drop | resume

type Planner { has_committed: Bool = false, request: Int? = none }

type Model {
  day: Int = 1,
  is_revealed: Bool = false,
  planners: [Planner?; 2] = [Planner {}, Planner {}],
  is_away: [Bool; 2] = [false, false],
  sent: List<(Int, Text)> = [],  // each text about days, up to its first period, and who gets it
}

fn Model.start(edit self, day: Int) {
  @day = day
  @is_revealed = false
  for person in 0..2 {
    if @planners[person] is none { continue }
    @planners[person] = Planner {}
    @sent.push((person, "Day {day} has 1 leg"))
  }
}

fn Model.ask(edit self, person: Person, day: Int, title: Str, words: Str) {
  rival = copy @planners[1 - person]
  edit me = @planners[person] else panic("no seat")
  is_agreed = rival is none or rival?.request == day
  if not @is_revealed and day == @day {
    me.request = none
    @sent.push((person, "You're staying on day {day}"))
  } else if not @is_revealed
      and (me.has_committed or (is_agreed and rival?.has_committed == true)) {
    @sent.push((person, "error"))
  } else if is_agreed {
    @start(day)
  } else {
    @sent.push((person, "{title} starts when p{1 - person} types {words}"))
    if me.request != day {
      @sent.push((1 - person, "* p{person} wants to play {words}"))
    }

    me.request = day
  }
}

fn Model.act(edit self, person: Person, action: Action) {
  is_seated = @planners[person] is not none
  match action {
    :drop => @is_away[person] = is_seated
    :resume if @is_away[person] => {
      @is_away[person] = false
      @sent.push((person, if @is_revealed { "Day {@day} is over" } else { "Day {@day} has 1 leg" }))
      if @planners[1 - person]?.request is some(day) {
        @sent.push((person, "* p{1 - person} wants to play day {day}"))
      }
    }
    :day(day) if is_seated and 1 <= day <= 3 => @ask(person, day, "Day {day}", "day {day}")
    :again if is_seated and @is_revealed => @ask(person, @day % 3 + 1, "The next day", "again")
    :commit if edit @planners[person] is some(me) and not me.has_committed => {
      me.has_committed = true
      @is_revealed = @planners[1 - person]?.has_committed == true
    }
    :quit => if is_seated {
      @planners[person] = none
      edit rival = @planners[1 - person] else return
      if rival.request.take() is some(day) and @is_revealed { @start(day) }
    }
    :join if not is_seated => {
      @planners[person] = Planner {}
      if @is_revealed { return @start(@day % 3 + 1) }
      @sent.push((person, "Day {@day} has 1 leg"))
    }
    else => @sent.push((person, "error"))
  }
}

// Returns what's sent, in the model's form.
fn act(edit duel_room: Room, person: Person, action: Action) -> List<(Int, Text)> {
  line: Text = match action {
    :day(number) => "day {number}"
    :again => "again"
    :commit => "commit"
    :quit => "quit"
    :join => "join p{person}"
    :drop => ""
    :resume => "resume key{person}"
  }

  event = Event.of_line(line) else :disconnect
  var sent = List<(Int, Text)>()
  for output in duel_room.handle(ClientId(person), event, Clock.monotonic(), () => "key{person}") {
    (:say(receiver, text) | :request(receiver, text)) = output else continue
    sentence = text.cut('.').0
    if sentence.starts_with("error: ") {
      sent.push((Int(receiver), "error"))
    } else if ["Day ", " day", "wants to play"].any(word => sentence.contains(word)) {
      sent.push((Int(receiver), sentence))
    }
  }

  sent
}

test "requests and changes of day agree with the model" (steps: List<(Person, Action)>) {
  days = schedule_file.parse("bases DEN\n{"day\nDEN 6:00 BOI 8:00\n".repeat(3)}")
  var duel_room = Room.new(:own(days), 1), model = Model {}
  for person in 0..2 { _ = act(edit duel_room, person, :join) }

  for (person, action) in steps {
    // All that a planner who's away can do is come back, and nothing reaches them until then.
    if model.is_away[person] and action is not :resume { continue }
    model.act(person, action)
    expected = replace(edit model.sent, []).filter(each => not model.is_away[each.0])
    sent = act(edit duel_room, person, action)
    expect sent.sorted_by(each => each.0) == expected.sorted_by(each => each.0)
  }
}
