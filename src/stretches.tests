import ./samples { SmallMeeting }

test "the stretches fill the meeting, and give each minute to the turn that has it" (
  small: SmallMeeting,
) {
  plan = Plan.new(small.meeting())
  var now = 0, last_signer: Who? = none
  for stretch in of_plan(plan) {
    expect stretch.at == now and stretch.minutes > 0
    slot = plan.slots[stretch.slot_index]
    for at in now..now + stretch.minutes {
      position = plan.spoken.find_where(minute => minute.at == at)
      turn =
        plan.turns.find_where(turn => position is some(found) and turn.start <= found < turn.end)
      expect slot.opens <= at < slot.ends
      match stretch.activity {
        :looking => expect position is none and at < slot.starts
        :reading => expect position is none and at >= slot.starts
        :signed(signing) => expect turn == signing.turn
        :uncovered => expect position is not none and turn is none
      }
    }

    if stretch.activity is :signed(signing) {
      expect signing.who == plan.turns[signing.turn].who
      expect signing.begins_turn == (now == plan.starts(plan.turns[signing.turn]))
      expect signing.is_handover == (last_signer == signing.who.other())
      last_signer = signing.who
    }

    now += stretch.minutes
  }

  expect now == plan.length()
}
