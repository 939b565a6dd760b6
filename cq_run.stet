// Counts the CQs that we've sent in a row, so that we can pause now and then to listen.

// The latest CQs that went out in consecutive slots of ours. There's no last slot before any has.
pub type CqRun { first_slot: u32 = 0, last_slot: u32? = none }

pub fn CqRun.new() -> CqRun { CqRun {} }

// Returns how many CQs in a row a CQ in this slot would follow.
pub fn CqRun.count_before(self, slot: u32) -> Int {
  if @leads_up_to(slot) { (Int(slot) - @first_slot) / 2 } else { 0 }
}

pub fn CqRun.note_sent(edit self, slot: u32) {
  if not @leads_up_to(slot) { @first_slot = slot }
  @last_slot = slot
}

fn CqRun.leads_up_to(self, slot: u32) -> Bool { @last_slot is some(last) and Int(slot) - last == 2 }
