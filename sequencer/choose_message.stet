// Chooses the message for a slot of ours. ranking.stet puts the candidates in order.

part of sequencer

// A slot of ours goes to the best candidate, or else to the picked station, or else to a CQ.
// Returns none if there's no candidate while we wait to change slots, or while our CQs pause.
fn Sequencer.choose_message(self, slot: u32) -> Message? {
  proved require @sends_in(slot)
  claim if result is some(chosen) { @is_best_use_of(slot, chosen) }
  claim if result is some(chosen) { @is_fair_to_repeats(slot, chosen) }
  claim if result is some(chosen) { @is_fair_to_overdue(slot, chosen) }

  if ranking.best(@candidates(slot)) is some(best) { return @message_to(best.to, best.payload) }
  if @is_waiting_to_change() { return none }
  if @picker.picked is some(picked) {
    reply = @contacts.last_called_for(picked, @oldest_remembered(slot))
    return @message_to(picked, reply else :calling(@own_square))
  }

  if @cq_run.count_before(slot) < @settings.cqs_in_a_row { @our_cq() } else { none }
}

// During a pick, and until we've changed back, only partners compete for a slot.
fn Sequencer.candidates(self, slot: u32) -> List<Candidate> {
  claim every candidate in result { @is_true_of_station(candidate, slot) }
  claim every call: Call {
    @could_send(call, slot) is none or any candidate in result { candidate.to == call }
  }

  oldest = @oldest_remembered(slot)
  if @picker.picked is not none or @is_waiting_to_change() {
    @contacts.partners(slot, oldest)
  } else {
    @contacts.candidates(slot, oldest) + @leads.candidates(slot, @contacts, oldest)
  }
}

fn Sequencer.message_to(self, take to: Call, take payload: Payload) -> Message {
  :directed(Directed { to, from: @contacts.own_call, payload })
}

fn Sequencer.our_cq(self) -> Message {
  from = @contacts.own_call
  :cq(Cq { from, square: if message.is_ordinary(from.bytes) { @own_square } else { none } })
}
