// The terms that claims use to speak of picker.stet. They deliberately call none of its code.

part of picker

// The pick, unless its station has been silent since before `oldest`.
pub spec fn Picker.still_picked(self, roster: Roster, oldest: Int) -> Call? {
  call = try @picked
  if roster.remembered(call, oldest) is none { none } else { call }
}

pub spec fn Picker.only_pick_changed(self, before: Picker) -> Bool {
  identical(self, Picker { ..before, picked: @picked })
}
