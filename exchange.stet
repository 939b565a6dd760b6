// Follows the trade of reports with one station, and knows the reply to each of its messages.

import ./message { Payload, Report }
import ./terms/talk {
  Turn, they_acknowledged, they_ran_ahead, they_reported, we_acknowledged, we_reported,
}

pub type Exchange {
  // This never changes, so whichever copy the station acknowledges, it has the report that we log.
  pub readonly ours: Report,
  pub readonly is_ours_sent: Bool = false,
  pub readonly is_ours_acknowledged: Bool = false,
  // The station sent R with a report before ours went out, so the same again is only a repeat.
  has_run_ahead: Bool = false,
  pub readonly theirs: Report? = none,
  pub readonly is_theirs_acknowledged: Bool = false,
  // Each message that was passed to `hear` or `note_sent`, in order.
  pub readonly talk: ProofOnly<List<Turn>> = proof_only([]),
}
  // No step of the exchange is missed.
  claim @is_ours_sent == we_reported(@talk, @ours)
  claim @is_ours_acknowledged == they_acknowledged(@talk, @ours)
  claim @has_run_ahead == they_ran_ahead(@talk, @ours)
  claim (@theirs is not none) == they_reported(@talk)
  claim if we_acknowledged(@talk) { @theirs is not none and @is_theirs_acknowledged }

// A signal can be stronger or weaker than the mode can say, and then gets the nearest report.
pub fn Exchange.new(snr: Int) -> Exchange { Exchange { ours: snr.clamp(-30, 49) } }

pub fn Exchange.hear(edit self, payload: Payload) {
  @talk = proof_only(@talk + [:heard(payload)])
  if payload.report_given() is some(report) and @theirs != report {
    @theirs = report
    @is_theirs_acknowledged = false
  }

  match payload {
    // A station that goes back to calling, or to a plain report, is saying that it lacks ours.
    :calling(_) | :report(_) => {
      @has_run_ahead = false
      @is_ours_acknowledged = false
    }
    :roger_report(_) => {
      if not @is_ours_sent { @has_run_ahead = true }
      @is_ours_acknowledged = not @has_run_ahead
    }
    :roger => @is_ours_acknowledged = @is_ours_sent
    :goodbye => {}
  }
}

pub fn Exchange.note_sent(edit self, payload: Payload) {
  @talk = proof_only(@talk + [:sent(payload)])
  if payload.report_given() == @ours { @is_ours_sent = true }
  if payload.acknowledges() and @theirs is not none { @is_theirs_acknowledged = true }
}

// Returns their report, once both reports have been acknowledged.
pub fn Exchange.confirmed_report(self) -> Report? {
  if @is_ours_acknowledged and @is_theirs_acknowledged { @theirs } else { none }
}

// Returns what to say to the message that was just heard. A station that's in the log is never
// asked for anything, even if the exchange that put it there has been forgotten.
pub fn Exchange.reply(self, heard: Payload, is_logged: Bool) -> Payload? {
  is_done = is_logged or @confirmed_report() is not none
  match heard {
    :calling(_) => :report(@ours)
    :report(_) => :roger_report(@ours)
    :roger_report(_) if is_done => :roger
    :roger if is_done => :goodbye
    :goodbye if is_done => none
    else => @missing_step()
  }
}

// Returns none if no report has gone either way, so that a stray RR73 or 73 starts nothing.
fn Exchange.missing_step(self) -> Payload? {
  if @theirs is none {
    return if @is_ours_sent { :report(@ours) } else { none }
  }

  if @is_ours_acknowledged { :roger } else { :roger_report(@ours) }
}
