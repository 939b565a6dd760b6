# Radio Contact Sequencer

This is a library for C programs that run an amateur radio station in the FT8 or FT4 mode. In those modes, two stations send short messages in alternating time slots, to trade call signs, signal reports and confirmations. Your program decodes and transmits. The library chooses whom to answer, with what message and on which clear frequency, and says when a contact can be logged. It keeps several half-finished contacts going at once, and uses no clock, file or thread.

## Try it
These commands build the library and the small caller, which is a C program that plays a recording in place of a radio.

```sh
stet release sequencer.stet --lib c -o dist/c
cc -O2 -iquote dist/c hosts/c/replay.c dist/c/libsequencer.a -pthread -o dist/replay
```

We are S59ABC, in the map square JN76, and we send in even slots. Each line of a recording begins with a slot's number. Then comes either something that the operator did, or a decoded message with its strength and frequency. Here K1ABC calls us, misses our closing RR73, and repeats itself.

```sh
dist/replay S59ABC JN76 <<END
1 operator
1 -10 700 S59ABC K1ABC FN42
3 -10 700 S59ABC K1ABC R-03
5 -10 700 S59ABC K1ABC R-03
6
END
```

It gets a second RR73, and is logged once.

```text
  1 RX   700 Hz  S59ABC K1ABC FN42
  2 TX  1500 Hz  K1ABC S59ABC -10
  3 RX   700 Hz  S59ABC K1ABC R-03
  4 TX  1500 Hz  K1ABC S59ABC RR73
  4 LOG K1ABC in FN42, sent -10, received -03
  5 RX   700 Hz  S59ABC K1ABC R-03
  6 TX  1500 Hz  K1ABC S59ABC RR73
```

The operator can pick a station to work, even one that sends in our own slots. A line with just `2 pick` would cancel the pick.

```sh
dist/replay S59ABC JN76 <<END
1 -10 1510 W9XX DL1AA 73
2 -10 700 CQ JA VK9XX QH29
2 pick VK9XX
4 -10 700 S59ABC VK9XX -15
6 -10 700 S59ABC VK9XX RR73
10
END
```

We change to the odd slots, keep clear of DL1AA, work VK9XX, and change back to call CQ, which invites anyone to answer.

```text
  1 RX  1510 Hz  W9XX DL1AA 73
  2 RX   700 Hz  CQ JA VK9XX QH29
  3 TX  1450 Hz  VK9XX S59ABC JN76
  4 RX   700 Hz  S59ABC VK9XX -15
  5 TX  1450 Hz  VK9XX S59ABC R-10
  6 RX   700 Hz  S59ABC VK9XX RR73
  6 LOG VK9XX in QH29, sent -10, received -15
  7 TX  1450 Hz  VK9XX S59ABC 73
 10 TX  1450 Hz  CQ S59ABC JN76
```

The operator can also set our frequency, and release it again.

```sh
dist/replay S59ABC JN76 <<END
1 frequency 67036
3 frequency 2200
5 frequency
6
END
```

The first frequency is out of range. After the release we stay where we are, since it's clear.

```text
  1 frequency 67036 refused: too high
  2 TX  1500 Hz  CQ S59ABC JN76
  4 TX  2200 Hz  CQ S59ABC JN76
  6 TX  2200 Hz  CQ S59ABC JN76
```

There are longer recordings in hosts/c/, such as evening.txt.

## Call it from C
Start from the first half of [hosts/c/replay.c](hosts/c/replay.c). The build writes dist/c/sequencer.h, which describes each call and setting. Number the slots in order, for FT8 as Unix time / 15, and make one sequencer for each band and session.

| When | Call `sequencer_Sequencer_…` |
|-|-|
| At the start | `new`, with your call, your square and `sequencer_default_settings()` |
| To carry on from a log | `add_logged` for this session's calls, and `add_worked_region` for the squares that you have |
| To answer CQ EU, CQ POTA and the like | `answer_cqs_to` |
| The operator does something, or presses stop | `operator_active`, or `halt` |
| The operator picks a station, or cancels | `pick` with the current slot, or `cancel_pick`. Neither is activity, so call `operator_active` too |
| The operator sets our frequency, or releases it | `set_frequency` in hertz, or `release_frequency`. These aren't activity either |
| To show who is picked, which slots are ours, and which frequency is set | `picked`, `our_slots` and `fixed_frequency` |
| A slot has been decoded, even if it was empty | `hear`, and log the entries that it returns |
| Any slot is about to begin, ours or not | `plan`, and transmit the text that it returns. If it says to hold, show the operator why |
| That transmission went out in full | `sent`, and log the entry that it returns, if any |

A later decode, halt or new frequency doesn't take a plan back. So ask again just before you transmit, and stop the transmitter yourself at a halt. Free each result with its `sequencer_drop_…` function. A text has a size, and no zero byte after it. Use a sequencer from one thread at a time.

By default it sends in even slots between 300 and 2700 Hz, tries each reply 3 times (`max_tries`), forgets a silent station after 20 slots (`forget_after_slots`), sends to a picked station 10 times (`pick_tries`), and stops 24 slots after the operator's last activity (`watchdog_slots`).

## How it decides
[NOTES.md](NOTES.md) has the rules that must always hold, and the finer points.

### Replies
A message to us from the other slots makes the matching reply fall due. A call gets a report, and a report gets R and a report. That in turn gets RR73, RR73 gets 73, and 73 ends it. If a station skips a step of a contact that isn't logged yet, it gets the one that's missing.

The reply stays due until it's sent, or the station's next message replaces it. Until the station is logged, a reply that gets no answer is due again, for `max_tries` tries in all. A reply is cancelled if the station sends any standard message in our own slots, where it can't hear us. A station that says nothing to us in the other slots for more than `forget_after_slots` is forgotten, along with its reply and its tries.

### Who gets a slot
Our next slot goes to the furthest step: RR73, then R with a report, then 73, and then a call or a plain report. Within a step, a waiting *repeat* goes first, and then a station from a new region. A repeat is a message that calls for the reply that we last sent to that station, and the one whose station we sent to longest ago goes first. With nobody to answer, we call CQ. This order has two exceptions.
- A station that has used up its tries for the reply that it calls for *gives way* to all others. That lasts for `max_tries` of our slots after anything that we send it. It also gives way in our next slot after a reply to any station that had already used up its tries.
- A station is *overdue* once it has been unanswered for `max_tries` of our slots, whether or not we sent in them. While one that isn't giving way is overdue, we answer no CQ, and send nothing to a station that has *gone quiet*, which is one that has said nothing to us since its reply went out.

### Picks
The operator can pick any station that isn't logged, and has sent a standard message, to anyone, in the last `forget_after_slots`. We hear nothing while we send, so on a busy band the operator halts for a turn to see who is in our slots. The pick ends when it's cancelled or replaced, when the station is logged or has been silent for longer than that, or after `pick_tries` confirmed transmissions to it.

We want the slots opposite to the one in which the picked station was last heard, and with no pick, those of `sends_in`. While there's a pick, or we're waiting to change slots, we call no CQ, and each of our slots is used in the first of these ways.
1. It goes to a *partner*, which is a station that we've sent anything to in this session, that's due a reply, and that has tries left for it. Partners keep the usual order, as if there were no other stations.
2. If we're waiting to change slots, `plan` holds with `changing_slots`.
3. The picked station gets the reply that it last called for, even past its tries, or else a call.

We change when `plan` is asked for a slot that we want, if there's no partner, both slots before it were listened to, and neither a halt nor the watchdog has stopped us. So a program that only plans its own slots, or doesn't pass empty ones to `hear`, may never change. A change drops every half-finished contact, since those stations can no longer hear us.

### Frequencies
We stay at least `spacing_hz` from each signal that we remember from our own slots. With no frequency set, we keep that of the last planned transmission while it's clear. Otherwise we take the clear one that's nearest to `preferred_hz`, looking first among those that are clear in the other slots too.

The operator can set any frequency from `lowest_hz` to `highest_hz`, and we use it from the next plan until it's released or replaced. While a signal in our own slots is too near it, `plan` holds with `frequency_in_use`. The one exception is that while we're waiting to change slots, a partner's reply then goes out on the frequency that we'd choose with none set, if any is clear. So the operator can pick a station in our own slots and set its frequency at once.

## Limits
- A restart loses half-finished contacts, since `add_logged` restores only finished ones.
- FT4 needs a wider `spacing_hz`. The default of 60 Hz suits FT8, and an FT4 signal is over 80 Hz wide.
- A decoder's markers, such as `a3`, must be taken off the text, or the message is taken for free text.
- Some free text reads as a standard message, so `S59ABC TNX73` is a call from TNX73. Pass an empty text if your decoder knows that it's free text.
- A call sign needs a digit, so RAEM is never answered.
- An odd `forget_after_slots` can drop the answer to our last reply. With 5, we can send a third try, and forget the station before it can answer.
- A picked station that misses our RR73 may have only one slot in which to ask again before we change back.
- A station can be kept waiting for ever, even when it's overdue, if another that goes before it turns up in every slot. That can be a stronger new caller, or a station that can't hear us and comes back with new tries each time that it's forgotten.
- A frequency is only clear of what we've heard. If we send in every slot of ours, a station that starts up on our frequency goes unnoticed.
- The small caller prints no holds, and refuses a line of more than 254 bytes, unless it sets a frequency.
- Nothing has been tried on a real radio.

## What's proved
The compiler proves these for every input to the calls that C makes. The proofs take your program's word for the slot numbers, the decodes, the operator's activity and that a transmission went out. Each is about one call, so none says how long a station waits. The header of a release lists each claim above its call. After a plain `stet build`, which proves nothing, it says that none is proved.

**The log**
- No call sign is logged twice by one sequencer, or after it was passed to `add_logged`.
- A contact is logged only after each side gave a report, and the other then acknowledged it. A station that only ever says one thing is never logged.
- A finished contact does get logged, and the call that logs it returns its entry. It's finished when, since the station was last forgotten, we've acknowledged its latest report, and it has acknowledged ours and not asked for it again.

**Messages**
- What counts as heard is what was decoded, and what counts as sent is what was planned, in the standard wording and under our own call sign. `sent` accepts only the latest plan, once, for its own slot.
- [Replies](#replies) fall due, stay due and are cancelled as described, however often a message is repeated. No station is forgotten early, and asking for a plan forgets nobody unless we change slots.
- Our CQ gives our square exactly if our call sign is an ordinary one, as NOTES.md defines that.

**Who gets a slot**
- A station is sent only the reply that's due, or an answer to a CQ that it called in the slot before, unless it's picked. Nothing is planned for one that was last heard in our own slots, even if it's picked.
- Steps, repeats, new regions, giving way and overdue stations keep [their order](#who-gets-a-slot), which covers only partners during a pick or a wait to change slots. A station counts as from a new region exactly when NOTES.md says, and nothing that it says gives it back a try. There's one gap. If a station sends RRR, RR73 or 73 and then something else in one call of `hear`, its wait is only proved either to go on or to start again.
- `plan` only holds for a reason that's true. It calls CQ, or has nothing to say, only if no reply is due and there's no CQ that we may answer.
- [Picks](#picks) are accepted, refused, served and ended as described, and we change slots exactly when described.

**When and where we send**
- No transmission is planned more than `watchdog_slots` after the operator's last activity, before any activity, or between a halt and the next activity. No call but `operator_active` counts as activity.
- We send only in our own slots, and never in two slots running.
- Each transmission is inside the passband, clear of the signals that we remember from our own slots, and on [the frequency described](#frequencies). Each decode but our own is remembered as a signal, whatever it says.
- Setting or releasing a frequency changes nothing else, and a refused pick or frequency changes nothing.

**Starting up, and panics**
- `new` accepts exactly the valid settings, and no later call changes them. A new sequencer has an empty log, no pick, no set frequency and no reply due, and answers no directed CQ.
- No call panics. Running out of memory, or a `sends_in` that's neither even nor odd, still ends the process.

## What's only tested
The tests check these, and no proof covers them.
- The right words are taken for call signs and squares, and the default settings are those above.
- Our report is the station's strength, and a log entry has the station's latest report and the right slots.
- The ties that are left after steps, repeats and regions go as NOTES.md says.
- We call CQ when there's nobody to answer, and pause now and then. A station that calls CQ is tried as often as it should be, and `answer_cqs_to` lets us answer the right directed CQs.
- A new sequencer remembers no signals, and `frequency_in_use` is given only when there's something to send.
- Over many slots, stations that can't hear us usually leave a caller its tries. A pick leads to a change, a contact and a change back, and we send again once a set frequency is clear.
- Values pass to and from C intact, and the small caller reads each line as it's written, or refuses it.

The tests run sequencers against each other on bands that lose messages, and check each log entry against what was on the air. Others draw busy bands, picks and frequencies at random, and compare each slot with a model of the rules. The scripts run slots with 100,000 callers through C, damage a recording's lines at each byte, and run the three examples above.

To prove and test it all, run `stet prove --thorough` and then `stet test --thorough --scripts`. [AGENTS.md](AGENTS.md) says where the code and the tests are.
