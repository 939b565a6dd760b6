// Decides which of several stations gets our next slot.

import ./message { Call, Payload }

part terms/ranking

// A station hasn't asked if it called CQ, or has said nothing to us since its reply went out.
pub type Wait = has_not_asked | unanswered | overdue

// Something that we could send.
pub data Candidate {
  to: Call,
  payload: Payload,
  wait: Wait,
  // If the station has asked again for what we last sent it, the slot in which we sent that.
  repeat_waiting_since: u32?,
  is_new_region: Bool,
  // The station has been sent this as often as the settings allow, and has to give way for now.
  gives_way: Bool,
  tries: u8,
  heard_in: u32,
  snr: i32,
}

// How close a message brings a contact to its end. Calling and reporting both open one, so they're
// equal here. A 73 is only a courtesy, so it waits for the messages that someone needs for their
// log.
table closeness(payload: Payload) -> Int {
  :roger                    => 3
  :roger_report(_)          => 2
  :goodbye                  => 1
  :calling(_) or :report(_) => 0
}

// An earlier item outweighs all the later ones.
fn rank(
  candidate: Candidate,
  is_someone_overdue: Bool,
) -> (Bool, Bool, Int, Bool, Int, Bool, Bool, Int, u32, i32) {
  has_called_us = candidate.payload is not :calling(_)
  (
    not (is_someone_overdue and candidate.wait is :has_not_asked),
    not candidate.gives_way,
    closeness(candidate.payload),
    candidate.repeat_waiting_since is not none,
    -Int(candidate.repeat_waiting_since else 0),
    candidate.is_new_region,
    has_called_us,
    -Int(candidate.tries),
    candidate.heard_in,
    candidate.snr,
  )
}

pub fn best(candidates: [Candidate]) -> Candidate? {
  claim (result is none) == candidates.is_empty()
  claim if result is some(chosen) { candidates.has(chosen) }
  claim if result is some(chosen) { not is_held_back(chosen, candidates) }
  claim if result is some(chosen) {
    every other in candidates {
      is_held_back(other, candidates) or not deserves_it_more(other, chosen)
    }
  }

  is_someone_overdue = candidates.any(other => other.wait is :overdue and not other.gives_way)
  candidates.max_by(candidate => rank(candidate, is_someone_overdue))
}
