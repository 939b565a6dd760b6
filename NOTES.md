# Notes

## Open questions about the spec
None.

## Rules that must always hold
[README.md](README.md#how-it-decides) says what a repeat, a partner, giving way and being overdue are.

1. No station is logged twice, so a repeat never makes a second entry.
2. A contact is logged only after both reports were exchanged and acknowledged, and with the reports that were on the air.
3. A station that repeats its last message gets the matching reply, even after it was logged. Rule 9 can make it wait, and a change of slots or rule 6 drops that reply.
4. Nothing is sent once the set number of slots has passed without operator activity.
5. We send only in our own slots, never in two slots running, inside our passband, and never on top of a signal that we last heard in those slots. That holds after a change of slots, and on a set frequency, too.
6. We never plan a message for a station that was last heard in our own slots.
7. A nearly finished exchange comes before a new one, and within a step, waiting repeats come first, the oldest first, and then new regions. There are two exceptions. A station that gives way goes last. And while one that isn't giving way is overdue, no slot goes to a CQ, or to a station that has gone quiet.
8. Stations that can't hear us mustn't take every slot between them. So all that have used up their tries give way after a reply to any of them, and until a station is forgotten, nothing that it says gives it back a try.
9. While there's a pick, or we're waiting to change slots, we send only to partners and then the picked station, and call no CQ. We never change slots while there's a partner. This outweighs rule 7 and giving way, which then apply only among partners.
10. While a frequency is set, every transmission that's planned is on it, except a partner's reply while it's in use and we're waiting to change slots. Setting or releasing one drops no contact, pick or plan, and isn't operator activity.
11. No station is forgotten before its time because a plan was asked for. A plan leaves out the stations whose time is up in its slot, but a late decode of an earlier slot still finds them. It doesn't undo a change of slots, or the end of a pick.
12. The small caller reads each line as it's written, or refuses it.

## Other rules

### Messages
- Free text that doesn't read as a standard message, QRZ and DE calls, contest exchanges, Fox and Hound's double messages and unresolved hashes (`<...>`) only count as signals to avoid.
- A call sign has 3 to 11 letters, digits and slashes, with at least one letter, and K1ABC/P isn't K1ABC. Angle brackets are dropped as it's read, so the caller's encoder decides what to send as a hash.
- An ordinary call sign is a prefix, one digit, and one to three letters, with /P or /R at the end or neither. The prefix is one or two letters or digits, with at least one letter. If ours is anything else, FT8 has no room for a square in our CQ, so we send `CQ 9A/S59ABC` or `CQ S5100A`. Our other messages are the same under any call sign.
- A decode under our call sign is our own signal only in a slot that we planned to send in. In any other, it's a signal to avoid. It gets no reply, and can't be picked.

### Contacts and the log
- Only R with a report, RRR and RR73 are acknowledgments. A bare 73 isn't, because a station that gives up sends it too.
- A station that sends R with a report before ours has gone out, as after we've forgotten it, gets R and our report. Its R with a report then acknowledges nothing until it has gone back to a call or a plain report, so it's logged at its RRR or RR73. That holds even if it loses a contact, as when two sequencers have each forgotten the other halfway. A repeated RRR or RR73 does count, since the station has no other way to answer.
- Our own acknowledgment needn't be confirmed, so a contact counts once our RR73 has gone out.
- Our report to a station is its strength when it first addressed us, kept within -30 and +49. It doesn't change during the exchange. If the station changes its report, we log the latest.
- If a station says several things in a slot, the last one gets the reply.
- A logged station is sent nothing unless it speaks, and its 73 gets no reply. If it starts over, it's answered. An RR73 or 73 from a station that isn't logged gets no reply if no report has gone either way.
- A station whose reply was cancelled isn't retried, overdue or a partner. It keeps its reports and tries, and is forgotten no later. Its next message to us from the other slots is answered as usual. If it's picked, or calls CQ in the other slots, it gets a call. A plan that was already made stands, so confirming an RR73 still logs it.
- A region is a four-character Maidenhead square, such as JN76. It's new until a contact in it has been logged, or it's passed to `add_worked_region`. A station is where it last said that it was. If it hasn't said, it isn't from a new region, and logging it marks no region as worked, even if it gives its square later. A logged station is never favored for its region.

### Taking turns
- After steps, repeats and regions, our next slot goes to a station that called us, the fewest tries, the one heard last and the strongest, in that order.
- A station has `max_tries` tries for each of our four replies: a report, R with a report, RR73 and 73. Unless it's picked, one that has used them up gets that reply again only when it speaks.
- If a late decode has called for another reply, the try is still counted for the reply that went out, which also decides whether the station had already used up its tries.
- A station that gives way is still answered if there's nobody else. Stations that all give way keep the usual order, so one at a further step can get every slot that nobody else wants, even while another is overdue.
- A caller that we've never answered isn't repeating. Nor is a station that has only gone quiet, that calls CQ again, or that we've forgotten, even if it's logged.
- A station is unanswered from its first message that makes a reply fall due, until the reply that's due goes out, none is due, or it's forgotten. Repeating or changing its message doesn't start the count again, so by default, one that called in slot 1 is overdue in slot 8. That doesn't put it before another station that's unanswered.
- Unless its station is picked, a CQ is answered only in the very next slot, and not if its station is logged or has a contact under way, which a stray RR73 or 73 isn't. After `max_tries` calls, that station is left alone for `forget_after_slots`.

### Picks
- A pick is refused if it isn't a call sign, is logged, or hasn't been heard lately, and the first of those is the reason. The slots are counted back from the one that's passed to `pick`, or from the last one passed to `hear` or `sent` if that's later.
- A new pick, even of the same station, has all of `pick_tries` again, but gives back no try for a reply. A transmission counts for the pick that stands when it's confirmed.
- `add_logged` can end a pick, but a halt or the watchdog can't. The station's silence is noticed by `hear`, and by any plan that doesn't hold for the operator or because its slot is over. A plan that holds for either reason makes no change of slots.
- Picking and cancelling withdraw no plan. During a pick, other stations are still heard and logged, and their replies stay due.
- A station can be a partner after any confirmed transmission to it, even one from before it was last forgotten.
- A picked station that has been forgotten as a contact gets a call, whatever it's sending and whatever our settings say about CQs.
- `changing_slots` is given as the reason for a hold only in a slot that's ours.
- A change of slots keeps the log, the pick, the signals, our frequency and the count of our calls to each station's CQ.
- "Our slots" are those that are ours when a call is made, and those of `sends_in` at first. So a station in the slot just before a change is answered only if its decode comes after the change.

### Frequencies
- A signal is remembered until two more slots of its kind, even or odd, have been listened to. Any slot that's passed to `hear` counts, unless we ever planned to send in it. A new sequencer may send before it has listened.
- If no frequency is clear in our own slots, we stay silent and listen. Signals in the other slots never hold us, so the station that we're working can send on our frequency too, even a set one.
- A frequency that's in use can be set, since it may be clear by the time that we send. While one is set, we hold with `frequency_in_use` in place of `no_clear_frequency`.
- Rule 10's exception covers a wait to change back after a pick too, and leaves the frequency set.
- After a release, we carry on from the last transmission that was planned, even if it was never confirmed or wasn't on the set frequency. So one that nothing was planned on leaves no trace.

### The order of the calls
- Each `plan` withdraws the one before it, even if it says to hold. `halt` withdraws nothing, so a transmission that had already gone out can still be confirmed.
- `hear` and `sent` refuse a slot that's earlier than the last one they were given. After a clock that was far ahead is set back, make a new sequencer and give it the log.
- Activity that's dated after a slot doesn't count for that slot. If it's dated two or more slots after one that's passed to `plan`, it's dropped, and nothing is sent until the operator is active again. When the watchdog has stopped us, contacts can still be completed by what's heard.

### The small caller's recording
- A decode's slot, strength and frequency are whole decimal numbers, each set apart by white space, and its text may be empty. The slot has to fit in 32 bits without a sign, and the other two with one. Slots never go down.
- A `pick` or `frequency` line is operator activity, even if it's refused. A frequency comes after one space, and is decimal digits, as many as you like, with an optional sign.
- Any line, even a comment, is bad if it has a zero byte, or a carriage return anywhere but at its end. A bad line ends the replay with a status of 1.
