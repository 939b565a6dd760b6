// Keeps track of the stations that call CQ, whom we might call.

import ./contacts { Contacts }
import ./message { Call, Cq, Square }
import ./ranking { Candidate }

part terms/leads

type Lead { heard_in: u32, snr: i32, tries: u8 = 0 }

pub type Leads {
  pub readonly own_square: Square,
  pub readonly max_tries: u8,
  audiences: Set<List<u8>> = Set(),
  stations: Map<Call, Lead> = Map(),
}

pub fn Leads.new(own_square: Square, max_tries: u8) -> Leads { Leads { own_square, max_tries } }

pub fn Leads.join_audience(edit self, word: [u8]) { @audiences.add(word.upper_ascii()) }

pub fn Leads.hear(edit self, cq: Cq, slot: u32, snr: i32) {
  if cq.audience is some(word) and not @audiences.has(word.bytes) { return }

  // A station that can't hear us is left to be forgotten, and only then gets a fresh start.
  tries = @stations.get(cq.from)?.tries else 0
  if tries < @max_tries { @stations[cq.from] = Lead { heard_in: slot, snr, tries } }
}

pub fn Leads.note_called(edit self, call: Call) {
  if edit @stations.get(call) is some(lead) and lead.tries < @max_tries { lead.tries += 1 }
}

pub fn Leads.forget_before(edit self, oldest: Int) {
  @stations.retain((_, lead) => lead.heard_in >= oldest)
}

// A station is called only straight after its CQ, since later it may be working someone else.
pub fn Leads.candidates(self, slot: u32, contacts: Contacts, oldest: Int) -> List<Candidate> {
  claim every candidate in result {
    @may_call(candidate.to, slot, contacts, oldest)
      and candidate.payload == :calling(@own_square)
      and candidate.wait is :has_not_asked
      and candidate.is_new_region == contacts.logbook.knows_as_new(candidate.to)
      and candidate.repeat_waiting_since is none
      and not candidate.gives_way
  }

  claim every call: Call {
    not @may_call(call, slot, contacts, oldest) or any candidate in result { candidate.to == call }
  }

  @stations.filter_map((call, lead) => {
    if Int(slot) - lead.heard_in != 1 or contacts.is_under_way_or_logged(call, oldest) {
      return none
    }

    Candidate {
      to: call,
      payload: :calling(@own_square),
      wait: :has_not_asked,
      repeat_waiting_since: none,
      is_new_region: contacts.logbook.is_in_new_region(call),
      gives_way: false,
      tries: lead.tries,
      heard_in: lead.heard_in,
      snr: lead.snr,
    }
  })
}
