// Says what it means for a report to be acknowledged, using only the messages that were on the air.
// Claims use this, and it deliberately calls none of the code that they judge.

import ../message { Call, Directed, Payload }

pub spec fn was_given(air: [Directed], from: Call, to: Call, report: Int) -> Bool {
  last = air.last() else return false
  is_report = last.payload is :report(given) | :roger_report(given) and given == report
  (last.from == from and last.to == to and is_report)
    or was_given(air[..air.size - 1], from, to, report)
}

// One station gave the other this report, and afterward the other answered with an R.
pub spec fn was_acknowledged(air: [Directed], from: Call, to: Call, report: Int) -> Bool {
  last = air.last() else return false
  earlier = air[..air.size - 1]
  is_answer = last.from == to and last.to == from and last.payload is :roger_report(_) | :roger
  (is_answer and was_given(earlier, from, to, report))
    or was_acknowledged(earlier, from, to, report)
}

// What one station said to another, in order.
pub spec fn said(air: [Directed], from: Call, to: Call) -> [Payload] {
  last = air.last() else return []
  earlier = said(air[..air.size - 1], from, to)
  if last.from == from and last.to == to { earlier + [last.payload] } else { earlier }
}
