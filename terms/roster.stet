// The terms that claims use to speak of roster.stet. They deliberately call none of its code.

part of roster

// The last slot in which the station was heard, unless that was before `oldest`.
pub spec fn Roster.remembered(self, call: Call, oldest: Int) -> u32? {
  slot = try @heard_in.get(call)
  if slot < oldest { none } else { slot }
}
