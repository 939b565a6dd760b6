// Says when a contact is finished, using only what we and the other station have said to each
// other. Claims use this, and it deliberately calls none of the code that they judge.

import ../message { Payload, Report, Square }

pub spec type Turn = heard(Payload) | sent(Payload)

pub spec fn we_reported(talk: [Turn], ours: Report) -> Bool {
  last = talk.last() else return false
  (last is :sent(:report(given) | :roger_report(given)) and given == ours)
    or we_reported(talk[..talk.size - 1], ours)
}

pub spec fn they_reported(talk: [Turn]) -> Bool {
  last = talk.last() else return false
  last is :heard(:report(_) | :roger_report(_)) or they_reported(talk[..talk.size - 1])
}

// We've answered their latest report with an R.
pub spec fn we_acknowledged(talk: [Turn]) -> Bool {
  last = talk.last() else return false
  earlier = talk[..talk.size - 1]
  match last {
    :sent(:roger_report(_) | :roger) => they_reported(earlier)
    :heard(:report(_) | :roger_report(_)) => false
    else => we_acknowledged(earlier)
  }
}

// They sent R with a report before ours had gone out, and haven't asked for ours since. They'll
// keep sending that whether they hear us or not.
pub spec fn they_ran_ahead(talk: [Turn], ours: Report) -> Bool {
  last = talk.last() else return false
  earlier = talk[..talk.size - 1]
  match last {
    :heard(:roger_report(_)) if not we_reported(earlier, ours) => true
    :heard(:calling(_) | :report(_)) => false
    else => they_ran_ahead(earlier, ours)
  }
}

// They've answered our report with an R, and haven't asked for it again since.
pub spec fn they_acknowledged(talk: [Turn], ours: Report) -> Bool {
  last = talk.last() else return false
  earlier = talk[..talk.size - 1]
  match last {
    :heard(:roger) => we_reported(earlier, ours)
    :heard(:roger_report(_)) => we_reported(earlier, ours) and not they_ran_ahead(earlier, ours)
    :heard(:calling(_) | :report(_)) => false
    else => they_acknowledged(earlier, ours)
  }
}

// They acknowledged our report at some point, whatever they said afterward.
pub spec fn they_heard_us(talk: [Turn], ours: Report) -> Bool {
  if talk.is_empty() { return false }
  they_acknowledged(talk, ours) or they_heard_us(talk[..talk.size - 1], ours)
}

pub spec fn is_finished(talk: [Turn], ours: Report) -> Bool {
  we_acknowledged(talk) and they_acknowledged(talk, ours)
}

// What we can say to bring an unfinished contact closer to its end. It hasn't begun until a report
// has gone one way.
pub spec fn next_step(talk: [Turn], ours: Report) -> Payload? {
  if they_reported(talk) {
    if they_acknowledged(talk, ours) { :roger } else { :roger_report(ours) }
  } else {
    if we_reported(talk, ours) { :report(ours) } else { none }
  }
}

// Both are the same one of our four replies, whatever reports they carry. A call isn't a reply.
spec fn is_same_reply(a: Payload, b: Payload) -> Bool {
  match a {
    :calling(_) => false
    :report(_) => b is :report(_)
    :roger_report(_) => b is :roger_report(_)
    :roger | :goodbye => a == b
  }
}

// Each time that we've sent a reply was a try, whatever the station said before or after it.
pub spec fn tries_used(talk: [Turn], reply: Payload) -> Int {
  talk.count(turn => turn is :sent(payload) and is_same_reply(payload, reply))
}

// Both of the usual exchanges finish a contact, whatever was said before them.
pub proof fn usual_exchanges_finish(
  earlier: [Turn],
  square: Square?,
  ours: Report,
  theirs: Report,
) {
  claim is_finished(
    earlier
      + [:heard(:calling(square))]
      + [:sent(:report(ours))]
      + [:heard(:roger_report(theirs))]
      + [:sent(:roger)],
    ours,
  )
  claim is_finished(
    earlier + [:heard(:report(theirs))] + [:sent(:roger_report(ours))] + [:heard(:roger)],
    ours,
  )
}

// A station that can't hear us only says the same thing over and over. Whatever that is, and
// whatever we send, it doesn't finish a contact.
pub proof fn repeating_finishes_nothing(talk: [Turn], repeated: Payload, ours: Report) {
  require every turn in talk { turn is :sent(_) or turn == :heard(repeated) }
  require talk.first() is some(:heard(_))
  claim if repeated is :roger { not they_reported(talk) } else { not they_heard_us(talk, ours) }
  claim if repeated is :roger_report(_) { they_ran_ahead(talk, ours) }

  if talk.size > 1 {
    repeating_finishes_nothing(talk[..talk.size - 1], repeated, ours)
  }
}
