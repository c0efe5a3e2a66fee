// Makes a seated planner's move in the duel, and words the reply.
import ./command { Move }
import ./duel { Duel, Refusal, Seat }
import ./plan { ChangeError, Letter, Plan }
import ./screens

pub fn respond(edit duel: Duel, seat: Seat, move: Move) -> Text {
  // Both the reply and the effect follow from the planner's own side of the duel.
  spec expected = outcome((old duel).plan_at(seat), (old duel).has_committed(seat), move)
  claim result == reply_text(expected.reply)
  claim identical(duel.plan_at(seat), expected.plan)
  claim duel.has_committed(seat) == expected.is_committed
  claim duel.has_same_side(old duel, seat.rival())

  reply_text(make_move(edit duel, seat, move))
}

// All that goes into a reply.
pub type Reply =
  | legs(Plan)
  | whole_plan(Plan)
  | pairing(Plan, Letter)
  | committed
  | refused(Refusal)
  | bad_change(ChangeError, Letter)

fn make_move(edit duel: Duel, seat: Seat, move: Move) -> Reply {
  spec expected = outcome((old duel).plan_at(seat), (old duel).has_committed(seat), move)
  claim identical(result, expected.reply)
  claim identical(duel.plan_at(seat), expected.plan)
  claim duel.has_committed(seat) == expected.is_committed
  claim duel.has_same_side(old duel, seat.rival())

  match move {
    :show_legs => :legs(own_plan(duel, seat))
    :show_plan => :whole_plan(own_plan(duel, seat))
    :change(letter, change) => {
      duel.apply(seat, letter, change) catch e {
        return match e {
          Refusal(refusal) => :refused(refusal)
          ChangeError(error) => :bad_change(error, letter)
        }
      }

      :pairing(own_plan(duel, seat), letter)
    }
    :commit => {
      duel.commit(seat) catch refusal { return :refused(refusal) }
      :committed
    }
  }
}

fn own_plan(duel: Duel, seat: Seat) -> Plan {
  match duel.view(seat) {
    :hidden(mine) | :revealed(mine, _) => mine
  }
}

pub fn reply_text(reply: Reply) -> Text {
  // Other claims use this function to say what a planner is sent, so they can't check it.
  claim if reply is :pairing(plan, letter) { screens.starts_with_verdict(result, plan, letter) }

  match reply {
    :legs(plan) => screens.legs_report(plan)
    :whole_plan(plan) => screens.plan_report(plan)
    :pairing(plan, letter) => screens.pairing_report(plan, letter)
    :committed => "Your plan is committed."
    :refused(:already_committed) => "error: your plan is committed, so it can't change"
    :refused(:has_draft(letter)) =>
      "error: pairing {screens.letter_name(letter)} is a draft. Finish it or clear it first"
    :bad_change(error, letter) => "error: {screens.change_error(error, letter)}"
  }
}

pub data Outcome { plan: Plan, is_committed: Bool, reply: Reply }

// What a move has to do. It isn't given the rival's plan.
pub spec fn outcome(plan: Plan, is_committed: Bool, move: Move) -> Outcome {
  opaque
  match move {
    :show_legs => Outcome { plan, is_committed, reply: :legs(plan) }
    :show_plan => Outcome { plan, is_committed, reply: :whole_plan(plan) }
    :change(_, _) | :commit if is_committed => Outcome {
      plan,
      is_committed,
      reply: :refused(:already_committed),
    }
    :change(letter, change) => {
      changed = plan.changed(letter, change) catch error {
        return Outcome { plan, is_committed, reply: :bad_change(error, letter) }
      }

      Outcome { plan: changed, is_committed, reply: :pairing(changed, letter) }
    }
    :commit => match plan.first_draft() {
      some(letter) => Outcome { plan, is_committed, reply: :refused(:has_draft(letter)) }
      none => Outcome { plan, is_committed: true, reply: :committed }
    }
  }
}
