// The terms that claims use to speak of leads.stet. They deliberately call none of its code.

part of leads

pub spec fn Leads.may_call(self, call: Call, slot: u32, contacts: Contacts, oldest: Int) -> Bool {
  @stations.get(call) is some(lead)
    and lead.heard_in + 1 == slot
    and contacts.is_stranger(call, oldest)
}

// Stations that were last heard before `oldest` were forgotten, and then these CQs came. One counts
// if we're in its audience, and its station has tries left.
pub spec fn Leads.has_heard(self, before: Leads, oldest: Int, cqs: [Cq], slot: u32) -> Bool {
  identical(@audiences, before.audiences) and every call: Call {
    was = before.remembered(call, oldest)
    tries = was?.tries else 0
    if tries < @max_tries and any cq in cqs { cq.from == call and @is_invited_by(cq) } {
      @stations.get(call) is some(now) and now.heard_in == slot and now.tries == tries
    } else {
      @stations.get(call) == was
    }
  }
}

pub spec fn Leads.called_cq_in(self, call: Call) -> u32? { @stations.get(call)?.heard_in }

pub spec fn Leads.is_in_no_audience(self) -> Bool { @audiences.is_empty() }

pub spec fn Leads.only_audiences_changed(self, before: Leads) -> Bool {
  identical(self, Leads { ..before, audiences: @audiences })
}

pub spec fn Leads.has_same_cqs(self, before: Leads) -> Bool {
  identical(@audiences, before.audiences) and every call: Call {
    @stations.get(call)?.heard_in == before.stations.get(call)?.heard_in
  }
}

spec fn Leads.remembered(self, call: Call, oldest: Int) -> Lead? {
  lead = try @stations.get(call)
  if lead.heard_in < oldest { none } else { lead }
}

spec fn Leads.is_invited_by(self, cq: Cq) -> Bool {
  word = cq.audience else return true
  @audiences.has(word.bytes)
}
