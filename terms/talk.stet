// Says when a contact is finished, using only what we and the other station have said to each
// other. Claims use this, and it deliberately calls none of the code that they judge.

import ../message { Payload, Report }

pub spec type Turn = heard(Payload) | sent(Payload)

pub spec fn we_reported(talk: [Turn], ours: Report) -> Bool {
  last = talk.last() else return false
  (last is :sent(:report(given) | :roger_report(given)) and given == ours)
    or we_reported(talk[..talk.size - 1], ours)
}

pub spec fn they_reported(talk: [Turn]) -> Bool {
  last = talk.last() else return false
  last is :heard(:report(_) | :roger_report(_)) or they_reported(talk[..talk.size - 1])
}

// We've answered their latest report with an R.
pub spec fn we_acknowledged(talk: [Turn]) -> Bool {
  last = talk.last() else return false
  earlier = talk[..talk.size - 1]
  match last {
    :sent(:roger_report(_) | :roger) => they_reported(earlier)
    :heard(:report(_) | :roger_report(_)) => false
    else => we_acknowledged(earlier)
  }
}

// They've answered our report with an R, and haven't asked for it again since.
pub spec fn they_acknowledged(talk: [Turn], ours: Report) -> Bool {
  last = talk.last() else return false
  earlier = talk[..talk.size - 1]
  match last {
    :heard(:roger_report(_) | :roger) => we_reported(earlier, ours)
    :heard(:calling(_) | :report(_)) => false
    else => they_acknowledged(earlier, ours)
  }
}

pub spec fn is_finished(talk: [Turn], ours: Report) -> Bool {
  we_acknowledged(talk) and they_acknowledged(talk, ours)
}

// What we can say to bring an unfinished contact closer to its end. It hasn't begun until a report
// has gone one way.
pub spec fn next_step(talk: [Turn], ours: Report) -> Payload? {
  if they_reported(talk) {
    if they_acknowledged(talk, ours) { :roger } else { :roger_report(ours) }
  } else {
    if we_reported(talk, ours) { :report(ours) } else { none }
  }
}

// Both of the usual exchanges finish a contact, whatever was said before them.
pub proof fn usual_exchanges_finish(earlier: [Turn], ours: Report, theirs: Report) {
  claim is_finished(
    earlier + [:sent(:report(ours))] + [:heard(:roger_report(theirs))] + [:sent(:roger)],
    ours,
  )
  claim is_finished(
    earlier + [:heard(:report(theirs))] + [:sent(:roger_report(ours))] + [:heard(:roger)],
    ours,
  )
}
