const caller = Candidate {
  to: "K1ABC",
  payload: :report(-10),
  wait: :unanswered,
  repeat_waiting_since: none,
  is_new_region: false,
  gives_way: false,
  tries: 0,
  heard_in: 9,
  snr: -10,
}

test "each candidate beats all those after it, in either order" {
  in_order = [
    Candidate { ..caller, payload: :roger, repeat_waiting_since: 8, tries: 2 },
    Candidate { ..caller, payload: :roger, tries: 2 },
    Candidate { ..caller, payload: :roger_report(-10), repeat_waiting_since: 6, tries: 1 },
    Candidate { ..caller, payload: :roger_report(-10), is_new_region: true },
    Candidate { ..caller, payload: :roger_report(-10) },
    Candidate { ..caller, payload: :goodbye, repeat_waiting_since: 4, tries: 1 },
    Candidate { ..caller, payload: :goodbye },
    Candidate { ..caller, repeat_waiting_since: 0, tries: 2 },
    Candidate { ..caller, repeat_waiting_since: 2, is_new_region: true, tries: 1 },
    Candidate { ..caller, is_new_region: true, tries: 2 },
    Candidate { ..caller, payload: :calling(none), is_new_region: true },
    Candidate { ..caller, snr: -9 },
    caller,
    Candidate { ..caller, heard_in: 7, snr: 20 },
    Candidate { ..caller, tries: 1, snr: 20 },
    Candidate { ..caller, payload: :calling(none), snr: 20 },
    Candidate { ..caller, payload: :roger, is_new_region: true, gives_way: true, tries: 3 },
    Candidate { ..caller, is_new_region: true, gives_way: true, tries: 3, snr: 0 },
    Candidate { ..caller, gives_way: true, tries: 3, snr: 20 },
  ]
  for at, winner in in_order {
    for loser in in_order[at + 1..] {
      expect best([winner, loser]) == winner and best([loser, winner]) == winner
    }
  }
}

test "those that haven't asked wait for an overdue station, unless it gives way" {
  unasked = Candidate {
    ..caller,
    payload: each(Payload.roger, :calling(none)),
    wait: :has_not_asked,
    is_new_region: true,
  }

  overdue = Candidate { ..caller, wait: :overdue }
  stronger = Candidate { ..caller, snr: 0 }
  expect best([unasked, caller]) == unasked
  expect best([unasked, overdue]) == overdue
  expect best([unasked, overdue, stronger]) == stronger
  expect best([unasked, Candidate { ..overdue, gives_way: true }, stronger]) == unasked
}

expect best([]) is none
