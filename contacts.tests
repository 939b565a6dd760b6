fn new_contacts() -> Contacts { Contacts("S59ABC", max_tries: 2) }

fn Contacts.hear_from(edit self, from: Call, take payload: Payload, slot: u32 = 1) -> LogEntry? {
  @hear(Directed { to: "S59ABC", from, payload }, slot, snr: -10)
}

fn Contacts.due(self) -> List<Payload> {
  @candidates(slot: 4, oldest: 0).map(candidate => candidate.payload)
}

test "a contact is logged with its reports, its square and its slots" {
  var contacts = new_contacts()
  contacts.locate("K1ABC", "FN42")
  expect contacts.hear_from("K1ABC", :report(-3), slot: 1) is none
  expect contacts.note_sent("K1ABC", :roger_report(-10), slot: 2) is none
  expect contacts.hear_from("K1ABC", :roger, slot: 3) == LogEntry {
    call: "K1ABC",
    square: "FN42",
    report_sent: -10,
    report_received: -3,
    first_slot: 1,
    last_slot: 3,
  }

  expect contacts.hear_from("K1ABC", :roger, slot: 5) is none
}

test "a contact that our RR73 completes ends in that slot" {
  var contacts = new_contacts()
  _ = contacts.hear_from("K1ABC", :calling(none), slot: 1)
  _ = contacts.note_sent("K1ABC", :report(-10), slot: 2)
  _ = contacts.hear_from("K1ABC", :roger_report(-3), slot: 3)
  entry = contacts.note_sent("K1ABC", :roger, slot: 6) else panic("not logged")
  expect entry.first_slot == 1 and entry.last_slot == 6
}

test "a quiet station is tried a few times, and again whenever it speaks" {
  var contacts = new_contacts()
  _ = contacts.hear_from("K1ABC", :calling(none))
  for _ in 0..2 {
    expect contacts.due() == [:report(-10)]
      and not contacts.candidates(slot: 4, oldest: 0)[0].gives_way
    _ = contacts.note_sent("K1ABC", :report(-10), slot: 2)
  }

  expect contacts.due().is_empty()

  _ = contacts.hear_from("K1ABC", :calling(none))
  expect contacts.due() == [:report(-10)] and contacts.candidates(slot: 4, oldest: 0)[0].gives_way

  _ = contacts.hear_from("K1ABC", :roger_report(-3))
  expect contacts.due() == [:roger] and not contacts.candidates(slot: 4, oldest: 0)[0].gives_way
}

test "a reply stays due if a different one was sent" {
  var contacts = new_contacts()
  _ = contacts.hear_from("K1ABC", :report(-3))
  _ = contacts.note_sent("K1ABC", :report(-10), slot: 2)
  expect contacts.due() == [:roger_report(-10)]
    and contacts.candidates(slot: 4, oldest: 0)[0].tries == 0
}

test "messages to others, and from our own call, open nothing" {
  var contacts = new_contacts()
  _ = contacts.hear(Directed { to: "W1XYZ", from: "K1ABC", payload: :report(-3) }, 1, snr: 0)
  _ = contacts.hear_from("S59ABC", :report(-3))
  expect contacts.due().is_empty()
}

test "a forgotten exchange can't be completed" {
  var contacts = new_contacts()
  _ = contacts.hear_from("K1ABC", :report(-3), slot: 1)
  _ = contacts.note_sent("K1ABC", :roger_report(-10), slot: 2)
  contacts.forget_before(1)
  expect contacts.due() == [:roger_report(-10)]
  contacts.forget_before(2)
  expect contacts.hear_from("K1ABC", :roger, slot: 99) is none and contacts.due().is_empty()
}
