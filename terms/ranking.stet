// The terms that claims use to speak of ranking.stet. They deliberately call none of its code.

part of ranking

spec fn is_held_back(candidate: Candidate, candidates: [Candidate]) -> Bool {
  candidate.wait is :has_not_asked
    and any other in candidates { other.wait is :overdue and not other.gives_way }
}

pub spec fn is_further_step(a: Payload, b: Payload) -> Bool {
  match b {
    :roger => false
    :roger_report(_) => a is :roger
    :goodbye => a is :roger | :roger_report(_)
    :calling(_) | :report(_) => a is :roger | :roger_report(_) | :goodbye
  }
}

spec fn has_waited_longer(a: Candidate, b: Candidate) -> Bool {
  since = a.repeat_waiting_since else return false
  other_since = b.repeat_waiting_since else return true
  since < other_since
}

spec fn deserves_it_more(a: Candidate, b: Candidate) -> Bool {
  if a.gives_way != b.gives_way { return b.gives_way }
  if is_further_step(b.payload, a.payload) { return false }
  is_further_step(a.payload, b.payload)
    or has_waited_longer(a, b)
    or (b.repeat_waiting_since is none and a.is_new_region and not b.is_new_region)
}
