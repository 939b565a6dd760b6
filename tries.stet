// Counts how often a station has been sent each of our four replies.

import ./message { Payload }

pub type Tries { report: u8 = 0, roger_report: u8 = 0, roger: u8 = 0, goodbye: u8 = 0 }

pub fn Tries.new() -> Tries { Tries {} }

// A call isn't a reply, and leads.stet counts those.
pub fn Tries.used(self, reply: Payload) -> u8 {
  match reply {
    :calling(_) => 0
    :report(_) => @report
    :roger_report(_) => @roger_report
    :roger => @roger
    :goodbye => @goodbye
  }
}

// Counts no further than the limit.
pub fn Tries.note_sent(edit self, reply: Payload, max_tries: u8) {
  used = @used(reply)
  if used >= max_tries { return }

  match reply {
    :calling(_) => {}
    :report(_) => @report = used + 1
    :roger_report(_) => @roger_report = used + 1
    :roger => @roger = used + 1
    :goodbye => @goodbye = used + 1
  }
}
