// The terms that the claims in contacts.stet use.

part of contacts

// All that the exchange believes really happened.
spec fn is_backed(exchange: Exchange, on_air: [Directed], us: Call, them: Call) -> Bool {
  (not exchange.is_ours_sent or was_given(on_air, us, them, exchange.ours))
    and (not exchange.is_ours_acknowledged or was_acknowledged(on_air, us, them, exchange.ours))
    and if exchange.theirs is some(theirs) {
      was_given(on_air, them, us, theirs)
        and (not exchange.is_theirs_acknowledged or was_acknowledged(on_air, them, us, theirs))
    } else {
      true
    }
}

// Both of the entry's reports were on the air, and each was then acknowledged.
pub spec fn Contacts.can_vouch_for(self, entry: LogEntry) -> Bool {
  was_acknowledged(@on_air, @own_call, entry.call, entry.report_sent)
    and was_acknowledged(@on_air, entry.call, @own_call, entry.report_received)
}

// An exchange that isn't logged may need a step again, so only its first two replies are fixed. A
// 73 gets no reply, or two polite stations would never stop.
spec fn is_matching(heard: Payload, reply: Payload?, is_logged: Bool) -> Bool {
  match heard {
    :calling(_) => reply is some(:report(_))
    :report(_) => reply is some(:roger_report(_))
    :roger_report(_) => reply is some(:roger) or (not is_logged and reply is some(:roger_report(_)))
    :roger => not is_logged or reply is some(:goodbye)
    :goodbye => not is_logged or reply is none
  }
}

pub spec fn Contacts.reply_due_to(self, call: Call) -> Payload? {
  contact = try @open.get(call)
  contact.reply_due(@logbook.calls.has(call), @max_tries)
}

spec fn Contacts.last_sent_to(self, call: Call) -> Sent? { (try @open.get(call)).last_sent }

pub spec fn Contacts.repeat_waiting_since(self, call: Call) -> u32? {
  (try @open.get(call)).repeat_waiting_since()
}

pub spec fn Contacts.gives_way(self, call: Call, slot: u32) -> Bool {
  @open.get(call) is some(contact) and @is_stalled(contact, slot)
}

pub spec fn Contacts.only_logbook_changed(self, before: Contacts) -> Bool {
  identical(self, Contacts { ..before, logbook: @logbook })
}
