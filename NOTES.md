# Notes

## Open questions about the spec
None.

## Rules that must always hold
1. No station is logged twice, so a repeat never makes a second entry.
2. A contact is logged only after both reports were exchanged and acknowledged, and with the reports that were on the air.
3. A station that repeats its last message gets the matching reply, even after it was logged. Rule 11 can make it wait, and a change of slots or rule 18 drops that reply.
4. Nothing is sent once the set number of slots has passed without operator activity.
5. We send only in our own slots, inside our passband, and never on top of a signal that we last heard in those slots. That holds after a change of slots, and on a set frequency, too.
6. A nearly finished exchange comes before a new one. The steps are RR73, then R with a report, then 73, and then a call or a plain report. Within a step, waiting repeats come first, and then new regions. A station that has used up its tries gives way for a while. Rule 10 outweighs this order.
7. A waiting repeat ([README.md](README.md#when-a-station-repeats-itself) says what that is) is passed over only for a further step, for a repeat in its own step whose station we last sent to longer ago, or while it gives way.
8. Stations that can't hear us mustn't take every slot between them. So when we've sent a reply to a station that had already used up its tries, all such stations give way in our next slot.
9. Until a station is forgotten, nothing that it says gives it back a try.
10. No slot goes to a CQ, or to a station that has gone quiet, while a station that isn't giving way is overdue. [README.md](README.md#when-a-station-is-overdue) says when that is.
11. While there's a pick, or we're waiting to change slots, we send only to partners and the picked station, and call no CQ. Partners go first, and rules 6, 7 and 10 then apply as if there were no other stations. With no partner, we hold if we're waiting to change slots, and otherwise send to the picked station, even past its tries. This outweighs rules 6 to 8 and 10.
12. We never change slots while there's a partner, and never send in two slots running.
13. If nothing is ever picked, the slots of `sends_in` stay ours, and rule 11 never applies.
14. While a frequency is set, every transmission that's planned is on it, with one exception. If it's in use while we're waiting to change slots, a partner's reply goes out on the frequency that we'd choose with none set. It stays set until it's released or replaced.
15. Setting or releasing a frequency drops no half-finished contact, no pick and no plan, and isn't operator activity.
16. If no frequency is ever set, we choose our own, and never hold with `frequency_in_use`.
17. No station is forgotten before its time because a plan was asked for. A plan leaves out the stations whose time is up in its slot, but a late decode of an earlier slot still finds them. It doesn't undo a change of slots, or the end of a pick.
18. We never plan a message for a station that was last heard in our own slots. Any standard message from it there cancels the reply that it last called for, as if it had called for none.
19. The small caller reads each line as it's written, or refuses it.

## Picking a station
- A station is heard when it sends a standard message, to anyone, in any slot. Our own call sign is never heard, so it can't be picked.
- A pick is refused if it isn't a call sign, is logged, or hasn't been heard in the last `forget_after_slots`, and the first of those is the reason. They're counted back from the slot that's passed to `pick`, or from the last one passed to `hear` or `sent` if that's later. A refusal changes nothing.
- A new pick, even of the same station, replaces the old one and has all of `pick_tries` again. It gives back no try for a reply.
- A pick ends when it's cancelled, when the station is logged, even by `add_logged`, when it hasn't been heard for more than `forget_after_slots`, or after `pick_tries` confirmed transmissions to it. Its silence is noticed by `hear`, and by any plan that doesn't hold for the operator or because its slot is over.
- Picking isn't operator activity, and neither a halt nor the watchdog ends a pick. Picking and cancelling withdraw no plan, and a transmission counts for the pick that stands when it's confirmed.
- A partner is a station that's due a reply, has tries left for it, and has had any confirmed transmission from us in this session, even before it was last forgotten.
- The picked station gets the reply that it last called for. If there's none, or that contact has been forgotten, it gets a call, whatever it's sending and whatever our settings say about CQs.
- With a pick, we want the slots opposite to the one in which it was last heard, and without one, those of `sends_in`. We're waiting to change whenever those aren't ours. That's given as the reason for a hold only in a slot that's ours.
- We change when a plan is asked for in a slot that we want, if there's no partner and the two slots before it were both listened to. A plan that holds for the operator, or because its slot is over, makes no change.
- A change forgets every contact, with its reply, its wait and its tries. The log, the pick, the signals, our frequency and the count of our calls to each station's CQ stay.
- "Our slots" are those that are ours when a call is made. So a station in the slot just before a change is answered only if its decode comes after the change.

## Setting a frequency
- A frequency below `lowest_hz` or above `highest_hz` is refused, and a refusal changes nothing. One that's in use is accepted, since it may be clear by the time that we send.
- It's in use while a signal that's remembered from our own slots is nearer than `spacing_hz`, whoever sent it. Signals in the other slots don't count, so the station that we're working can send on it too.
- While it's in use we hold with `frequency_in_use`, unless rule 14's exception finds a clear frequency. That's given only when there's something to send, and in place of `no_clear_frequency`.
- The exception covers a wait to change back after a pick, too.
- After a release, we carry on from the frequency of the last transmission that was planned, even if it was never confirmed or wasn't on the set one. So a frequency that no transmission was planned on leaves no trace.
- In the small caller's recording, a `frequency` line is operator activity even if it's refused. Its number comes after one space, and is decimal digits, as many as you like, with an optional sign.

## Other rules
- The messages are the standard ones of FT8 and FT4.
- One sequencer serves one band for one session, and logs each call sign at most once. A station that starts over is answered, but isn't logged again.
- A region is a four-character Maidenhead square, such as JN76. It's new until a contact in it has been logged. A station is where it last said that it was. If it hasn't said, it isn't from a new region, and logging it marks no region as worked, even if it gives its square later. A logged station is never favored for its region, since it won't be logged again.
- Only R with a report, RRR and RR73 are acknowledgments. A bare 73 isn't, because a station that gives up sends it too.
- A station that sends R with a report before ours has gone out, as after we've forgotten it, gets R and our report. Its R with a report then acknowledges nothing until it has gone back to a call or a plain report, so it's logged at its RRR or RR73. That holds even if it loses a contact, as when two sequencers have each forgotten the other halfway. A repeated RRR or RR73 does count, since the station has no other way to answer.
- Our own acknowledgment needn't be confirmed, so a contact counts once our RR73 has gone out. If it was lost, the other station repeats itself and gets another.
- If no frequency is clear, we stay silent and listen. But only a signal in our own slots can collide with ours, so on a crowded band we share a frequency with the other slots.
- Our report to a station is its strength when it first addressed us, kept within -30 and +49. It doesn't change during the exchange.
- Within a step, and after its waiting repeats, our next slot goes to a new region, a station that called us, the fewest tries, the one heard last and the strongest, in that order.
- A station has `max_tries` tries for each of our four replies: a report, R with a report, RR73 and 73. The counts start again only when it's forgotten. Where a rule speaks of its tries, it means those for the reply that it now calls for.
- Unless it's picked, a station that has used up its tries gets that reply again only when it speaks, and gives way to all others for `max_tries` of our slots after anything that we send it. One that gives way is still answered if there's nobody else.
- Stations that all give way don't take turns. They keep the order of steps, so one at a further step can get every slot that nobody else wants, even while another is overdue.
- If a late decode has called for another reply, the try is still counted for the reply that went out, which also decides whether it was an extra try.
- A repeated CQ isn't a repeat, and ranks as any other CQ does. A station that we've forgotten isn't repeating either, even if it's logged.
- A logged station is sent nothing unless it speaks, and its 73 gets no reply. A stray RR73 or 73 from an unknown station gets none either.
- Unless its station is picked, a CQ is answered only in the very next slot, and not if its station is logged or has a contact under way, which a stray RR73 or 73 isn't, nor one whose reply was cancelled. After `max_tries` calls, that station is left alone for `forget_after_slots`.
- A station whose reply was cancelled keeps its reports and tries, and is forgotten `forget_after_slots` after it last spoke to us in the other slots. If it's picked, or calls CQ in the other slots, it gets a call. A plan that was already made stands, so confirming an RR73 still logs it.
- The slots of `sends_in` are ours at first, and a `sends_in` that's neither even nor odd ends the process.
- A new sequencer may send before it has listened, since a frequency counts as clear until something has been heard on it.
- A signal is remembered until two more slots of its kind, even or odd, have been listened to. Any slot that's passed to `hear` counts, unless we ever planned to send in it. Unless one is set, we keep our frequency until a signal in our slots comes near it, and then take the clear one that's nearest to the preferred one.
- A decode under our call sign is our own signal only in a slot that we planned to send in. In any other, it's a signal to avoid, and gets no reply.
- Free text that doesn't read as a standard message, QRZ and DE calls, contest exchanges, Fox and Hound's double messages and unresolved hashes (`<...>`) only count as signals to avoid.
- Free text that does read as one is taken for it: `S59ABC TNX73` is a call from TNX73, and `CQ FT8` is a CQ. The caller passes known free text as empty.
- A call sign has 3 to 11 letters, digits and slashes, and K1ABC/P isn't K1ABC. Angle brackets are dropped as it's read, so the caller's encoder decides what to send as a hash.
- Each `plan` withdraws the one before it, even if it says to hold, and `sent` refuses a plan that was withdrawn. `halt` withdraws nothing, so a transmission that had already gone out can still be confirmed.
- `hear` and `sent` refuse a slot that's earlier than the last one they were given. After a clock that was far ahead is set back, make a new sequencer and give it the log.
- Activity that's dated after a slot doesn't count for that slot. If it's dated two or more slots after one that's passed to `plan`, it's dropped, and nothing is sent until the operator is active again. When the watchdog has stopped us, contacts can still be completed by what's heard.
- In the small caller's recording, a decode's slot, strength and frequency are whole decimal numbers, each set apart by white space, and its text may be empty. The slot has to fit in 32 bits without a sign, and the other two with one. Any line, even a comment, is bad if it has a zero byte, or a carriage return anywhere but at its end. A bad line ends the replay with a status of 1.
