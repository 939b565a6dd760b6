# Radio Contact Sequencer

A library for C programs that runs an amateur station's FT8 or FT4 contacts. Your program decodes and transmits. The library picks whom to answer, with what message and on which clear frequency, and says when a contact can be logged. It keeps several half-finished contacts going at once, and uses no clock, file or thread.

## Try it
This builds the library, and runs the small caller on a few recorded minutes.

```sh
stet release sequencer.stet --lib c -o dist/c
cc -O2 -iquote dist/c hosts/c/replay.c dist/c/libsequencer.a -pthread -o dist/replay
dist/replay S59ABC JN76 < hosts/c/evening.txt
```

In this part of what it prints, an RR73 is lost. It's sent again, and the contact is logged once.

```
  7 RX  2100 Hz  S59ABC JA1XYZ R-14
  8 TX  1450 Hz  JA1XYZ S59ABC RR73
  8 LOG JA1XYZ in PM95, sent -17, received -14
  9 RX  2100 Hz  S59ABC JA1XYZ R-14
 10 TX  1450 Hz  JA1XYZ S59ABC RR73
```

In hosts/c/pick.txt the operator picks a station that sends in our own slots. `2 pick VK9XX` picks it, and `2 pick` would cancel.

```
1 -10 1510 W9XX DL1AA 73
2 -10 700 CQ JA VK9XX QH29
2 pick VK9XX
4 -10 700 S59ABC VK9XX -15
6 -10 700 S59ABC VK9XX RR73
```

We change to the odd slots, keep clear of DL1AA, work VK9XX and change back.

```
  1 RX  1510 Hz  W9XX DL1AA 73
  2 RX   700 Hz  CQ JA VK9XX QH29
  3 TX  1450 Hz  VK9XX S59ABC JN76
  4 RX   700 Hz  S59ABC VK9XX -15
  5 TX  1450 Hz  VK9XX S59ABC R-10
  6 RX   700 Hz  S59ABC VK9XX RR73
  6 LOG VK9XX in QH29, sent -10, received -15
  7 TX  1450 Hz  VK9XX S59ABC 73
 10 TX  1450 Hz  CQ S59ABC JN76
```

In hosts/c/frequency.txt the operator sets our frequency with `3 frequency 2200`, and releases it with `5 frequency`.

```
1 frequency 67036
1 frequency -5
3 frequency 2200
5 frequency
6
```

The first two are out of range. After the release we stay where we are, since it's clear.

```
  1 frequency 67036 refused: too high
  1 frequency -5 refused: too low
  2 TX  1500 Hz  CQ S59ABC JN76
  4 TX  2200 Hz  CQ S59ABC JN76
  6 TX  2200 Hz  CQ S59ABC JN76
```

## Call it from C
Start from [hosts/c/replay.c](hosts/c/replay.c). The build writes dist/c/sequencer.h, which describes each call and setting. Number the slots in order, for FT8 as Unix time / 15, and make one sequencer for each band and session.

| When | Call `sequencer_Sequencer_…` |
|-|-|
| At the start | `new`, with your call, your square and `sequencer_default_settings()` |
| To carry on from a log | `add_logged` for this session's calls, and `add_worked_region` for the squares that you have |
| To answer CQ EU, CQ POTA and the like | `answer_cqs_to` |
| The operator does something, or presses stop | `operator_active`, or `halt` |
| The operator picks a station, or cancels | `pick` with the current slot, or `cancel_pick`. Neither is activity, so call `operator_active` too |
| The operator sets our frequency, or releases it | `set_frequency` in hertz, or `release_frequency`. These aren't activity either |
| To show who is picked, which slots are ours, and which frequency is set | `picked`, `our_slots` and `fixed_frequency` |
| A slot has been decoded, even if it was empty | `hear`, and log the entries that it returns |
| Any slot is about to begin, ours or not | `plan`, and transmit the text that it returns, unless it says to hold |
| That transmission went out in full | `sent`, and log the entry that it returns, if any |

Free each result with its `sequencer_drop_…` function. A text has a size, and no zero byte after it. Use a sequencer from one thread at a time. If your decoder knows that a decode is free text, pass it with an empty text, since some free text reads as a call.

By default it sends in even slots between 300 and 2700 Hz, tries a quiet station 3 times, forgets it after 20 slots, sends to a picked station 10 times, and stops 24 slots after the operator's last activity. [NOTES.md](NOTES.md) has the finer rules.

## With a compound or special call sign
An ordinary call sign is a prefix, one digit, and one to three letters, with /P or /R at the end or neither. The prefix is one or two letters or digits, with at least one letter. If ours is anything else, FT8 has no room for a square in our CQ, so we send `CQ 9A/S59ABC` or `CQ S5100A`. Our other messages are the same under any call sign.

## When the operator picks a station
Any station can be picked that isn't logged, and has sent a standard message, to anyone, in the last `forget_after_slots`. We hear nothing while we send, so on a busy band the operator halts for a turn to see who is in our slots. The pick ends when it's cancelled or replaced, when the station is logged or has been silent for longer than that, or after `pick_tries` confirmed transmissions to it.

A partner is a station that we've sent anything to in this session, that's due a reply, and that has tries left for it. While there's a pick, or we're waiting to change slots, each of our slots goes to the first of these:
1. A partner, in the usual order, as if there were no other stations.
2. Nobody, if we're waiting to change slots. `plan` holds with `changing_slots`.
3. The picked station. It gets the reply that it last called for, even past its tries, or else a call.

Nobody else is sent anything meanwhile, and we call no CQ. Other stations are still heard and logged, and their replies stay due.

We want the slots opposite to the one in which the picked station was last heard, and with no pick, those of `sends_in`. We change when `plan` is asked for one of them, if there's no partner, both slots before it were listened to, and neither a halt nor the watchdog has stopped us. So a program that only plans its own slots, or doesn't pass empty ones to `hear`, may never change. A change drops every half-finished contact, since those stations can no longer hear us.

## When the operator sets our frequency
Any frequency from `lowest_hz` to `highest_hz` can be set. From the next plan on, our messages go out on it, even if the station that we're working sends there too. It stays set until it's released or replaced, and after a release we carry on from the last transmission that was planned. Setting and releasing drop no contact, no pick and no plan.

We still never send on top of a signal that we've heard in our own slots. While one that we remember is nearer than `spacing_hz`, `plan` holds with `frequency_in_use`, until we've listened to two of our slots without hearing it. Show that to the operator, who can set another frequency or release it, since a station that's kept waiting may give up.

There's one exception. While we're waiting to change slots and the set frequency is in use, a partner's reply goes out on the frequency that we'd choose with none set. So the operator can pick a station in our own slots and set its frequency at once. The frequency stays set, and if no other is clear, we still hold with `frequency_in_use`.

## When a station moves to our own slots
It can't hear us there, so any standard message from it, to anyone, cancels the reply that it last called for. It isn't retried, overdue or a partner. Its reports and tries are kept until it's forgotten, and its next message to us from the other slots is answered as usual. A plan that was already made isn't withdrawn.

## When a station repeats itself
A repeat is a message that calls for the reply that we last sent to that station. It's waiting while that reply is due and hasn't gone out again. A caller that we've never answered isn't repeating, and nor is a station that has only gone quiet.

Our next slot goes to the furthest step: RR73, then R with a report, then 73, and then a call or a plain report. Within a step, a waiting repeat goes first, whatever the regions.

## When a station is overdue
A station is unanswered from its first message that makes a reply fall due, until the reply that's due goes out, none is due, or it's forgotten. Repeating or changing its message doesn't start the count again. It's overdue once `max_tries` of our slots have gone by, whether or not we sent in them. By default, a station that called in slot 1 is overdue in slot 8.

While a station that isn't giving way is overdue, we answer no CQ, and send nothing to a station that has gone quiet, which is one that has said nothing to us since its reply went out. The stations that are left keep their usual order.

## What can still keep a station waiting
Being overdue doesn't put one unanswered station before another, so there's no limit to a wait.
- **A further step is due to another unanswered station.** A new station that opens with a report in every slot keeps a caller waiting for as long as that goes on. So do stations that can't hear us, if each is silent for long enough to be forgotten, and comes back with new tries.
- **Another unanswered station goes first in its step.** A repeat only waits for one that has waited longer, counted from when we last sent to each station. Any other station waits for repeats and new regions, and for those that win the ties in [NOTES.md](NOTES.md), such as a stronger new caller in every slot.
- **It isn't overdue yet.** Until it or another station is, a CQ or a station that has gone quiet can go first too.
- **It gives way,** because it has used up its tries for the reply that it calls for. That lasts for `max_tries` of our slots after each reply to it. It also gives way in our next slot after a reply to any station that had already used up its tries. Meanwhile, being overdue does nothing for it. It's still answered if there's nobody else, but stations that all give way keep their usual order, so one at a further step can take all of those slots.
- **There's a pick, or we're waiting to change slots,** and it isn't a partner or the picked station. The picked station in turn waits for every partner.
- **Nothing goes out,** because the operator is away or has pressed stop, no frequency is clear, the set frequency is in use, or the transmission wasn't confirmed with `sent`.

A station that says nothing to us in the other slots for `forget_after_slots` is forgotten, along with its wait and its tries. So is every station when we change slots. Otherwise asking for a plan forgets nobody, so a later pass of the decoder finds the same stations whether or not the next slot has been planned.

## What's proved
These hold for every input to the calls that C makes. The header of a release lists the same claims as proved, each above its call. After a plain `stet build`, which proves nothing, it says that none is.

**Messages and the log**
- **What counts as heard is what was decoded.** `hear` takes in each standard message to a station from the other slots, in order and however weak, except our own. Which message a text is read as is proved too, but which words are call signs and squares is only tested.
- **What counts as sent is what was planned.** The text is the standard wording of the planned message, under our own call sign. `sent` accepts exactly the latest plan, once, for its own slot, and before a later slot is heard. A hold withdraws the plan before it.
- **Our CQ gives our square exactly if our call sign is [an ordinary one](#with-a-compound-or-special-call-sign).**
- **No call sign is logged twice** by one sequencer, or after it was passed to `add_logged`. K1ABC and K1ABC/P are two call signs.
- **A contact is logged only after each side gave a report, and the other then acknowledged it.** R with a report doesn't count if the station has been sending that since before our report, though RRR or RR73 does. A station that only ever says one thing is never logged. If a station changes its report, it's only tested that we log the latest.
- **A finished contact does get logged,** and the call that logs it returns its entry. It's finished when we've acknowledged their latest report, and they've acknowledged ours and not asked for it again. Only what was said since the station was last forgotten counts.
- **A message to us in the other slots makes the matching reply fall due,** however often it's repeated. A call gets a report, and a report gets R and a report. A logged station gets RR73 for R and a report, and 73 for RR73. Any other message from a station that isn't logged gets the step that's still missing, or nothing if no report has gone either way. If a station says several things, the last one counts.
- **A reply stays due until it's sent, the station's next message replaces it, the station is heard in our own slots, or it's forgotten.** It's forgotten when it has said nothing to us in the other slots for `forget_after_slots`, or when we change slots, and no sooner.
- **Any standard message in our own slots cancels its sender's reply,** and leaves its reports, its tries and the time until it's forgotten as they were.
- **Asking for a plan forgets no contact and no CQ,** unless we change slots. The plan only leaves out the stations that have been silent for too long by its slot.

**Who gets a slot**

While there's a pick, or we're waiting to change slots, the rules here on steps, regions, repeats and overdue stations cover only partners.
- **`plan` only holds for a reason that's true.** It calls CQ, or has nothing to say, only if no reply is due and there's no CQ that we may answer. Which CQs those are is partly only tested, as listed below.
- **A station is sent only the reply that's due,** or an answer to a CQ that it called in the slot before, unless it's picked.
- **No message is planned for a station that was last heard in our own slots,** even if it's picked.
- **The four steps keep their order, and within each a new region comes first** after any waiting repeats. There are two exceptions. Stations that give way go last, in the same order among themselves. And CQs and quiet stations are left out while a station that isn't giving way is overdue.
- **A station counts as from a new region** exactly if it isn't logged, it has given a square, and the last one that it gave hasn't been marked as worked, by a logged contact or by `add_worked_region`.
- **A planned transmission passes over a waiting repeat only** for a further step, for a repeat in the same step that has waited at least as long, or while it gives way. Who is repeating and who gives way are proved to be as described above.
- **Nothing that a station says gives it back a try.** Its tries for each of our four replies are the times that we've sent it that reply since it was last forgotten.
- **No slot goes to a CQ, or to a station that has gone quiet, while a station that isn't giving way is overdue.** Who is unanswered, and since when, is proved to be as [described above](#when-a-station-is-overdue), with one exception. If a station sends RRR, RR73 or 73 and then something else in one call of `hear`, its wait is only proved either to go on or to start again.

**Picks**
- **A pick is accepted, refused and ended exactly as [described above](#when-the-operator-picks-a-station),** and a refusal gives the right reason and changes nothing. Only `pick` begins one.
- **While there's a pick, or we're waiting to change slots, a transmission goes to a partner if there is one.** Otherwise it's the picked station's reply or call, or we hold because we're waiting.
- **We change slots exactly when described above,** so never while there's a partner, and never if nothing was picked. A change drops every half-finished contact, and keeps the log, the pick and what we know of the signals in even and in odd slots.

**When and where we send**
- **We never send in two slots running.** Nothing is planned or confirmed for the slot after a confirmed transmission, and we don't change slots within two slots after one that was only planned.
- **No transmission is planned more than `watchdog_slots` after the operator's last activity.** Nor is one planned before any activity, or between a halt and the next activity. Activity that `plan` finds dated two or more slots ahead is dropped, so it can't start us up later. No call but `operator_active` counts as activity, and none changes the settings.
- **A transmission is in our own slot and passband, and at least `spacing_hz` from each signal that we remember from our own slots,** even on a set frequency. Each decode but our own is remembered, whatever it says, for as long as [NOTES.md](NOTES.md) says.
- **With no frequency set, we keep that of the last planned transmission while it's clear.** Otherwise we take the clear one that's nearest to the preferred one, looking first among those that are clear in the other slots too.
- **While a frequency is set, every transmission that's planned is on it,** except for a partner's reply while it's in use and we're waiting to change slots. That goes on the frequency that we'd choose with none set, if any is clear. We hold with `frequency_in_use` only if a signal that we remember from our own slots is too near the set one. Exactly the frequencies in the passband can be set, and a refusal changes nothing. None is set at first, and only `set_frequency` and `release_frequency` change that.
- **Setting or releasing a frequency changes nothing else,** so the call drops no contact, pick or plan, and isn't activity. A contact can still be lost later, if we hold on a busy frequency until its station is forgotten.

**Starting up, and panics**
- **A new sequencer answers no directed CQ,** and starts with an empty log, no pick and no reply due.
- **`new` accepts exactly the valid settings, and no call panics.** Running out of memory, or a `sends_in` that's neither even nor odd, still ends the process.

**Where the proofs stop**
- They take your program's word for the slot numbers, the decodes, the operator's activity and that a transmission went out.
- The rules on sending hold when `plan` is called. A later decode, halt or new frequency doesn't take that plan back, so ask again before you transmit, and stop the transmitter yourself at a halt.
- A frequency is only clear of what we've heard. We hear nothing while we send, so in an unbroken pileup a station that starts up on our frequency goes unnoticed.
- Each proof is about one call, so none says how long a station can be kept waiting.

The claims define their terms in terms/ and in spec functions, which call none of the code that they judge.

## What's only tested
- Which words are call signs and squares, and the default settings.
- That our report is the station's strength, that a log entry has the station's latest report, and the slots in an entry.
- That a new sequencer remembers no signals, so that every frequency is clear at first.
- The ties that are left after steps, repeats and regions.
- That we call CQ when there's nobody to answer, and when those CQs pause.
- How often a station that calls CQ is tried, and which directed CQs `answer_cqs_to` lets us answer.
- That over many slots, stations that can't hear us leave a caller its tries, whether they repeat or switch their messages, call CQ or go quiet. [Some still don't.](#what-can-still-keep-a-station-waiting)
- That over many slots, a pick leads to a change, a contact and a change back.
- That over many slots, we send again once a set frequency has become clear, and that `frequency_in_use` is given only when there's something to send.
- Passing values to and from C, and the small caller.

The tests run seven sequencers against each other on a band that loses a third of its messages, and one against stations that say anything at all. They check each log entry against the text that was on the air, and through long fades, against what the other station received. Another test draws busy bands on which stations repeat every step, and checks who gets each slot, and another makes the calls in any order, and checks that we keep off each signal. A third draws bands on which the operator picks, cancels and halts at any time, with and without set frequencies, and compares each slot with a model of the rules for both. A fourth checks that asking for a plan before a late decode changes nothing that's sent or logged. test/hosts.sh runs the C caller and the C tests, which include slots with 100,000 callers, a pick among them, and a set frequency among as many signals. test/lines.sh damages a recording's lines at each byte, and checks that the small caller reads each as it's written, or refuses it. test/header.sh checks that each call, even one that's added later, has the claims on activity, the settings and the log. Nothing has been tried on a real radio.
