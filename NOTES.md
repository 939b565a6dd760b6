# Notes

## Open questions about the spec
- **Should stations that all give way take turns?** They keep the order of steps. So if one that can't hear us keeps sending a report, and a caller misses all its tries, the first gets every later slot that nobody else wants. The caller isn't answered again, even when it's overdue. We could give such a slot to the one that we sent to longest ago.
- **Is a try counted for the reply that went out, if a late decode has called for another?** Yes, and that reply also decides whether it was an extra try. Going by the late decode would let two stations that can't hear us take every slot, against rule 8.

## Rules that must always hold
1. No station is logged twice, so a repeat never makes a second entry.
2. A contact is logged only after both reports were exchanged and acknowledged, and with the reports that were on the air.
3. A station that repeats its last message gets the matching reply, even after it was logged.
4. Nothing is sent once the set number of slots has passed without operator activity.
5. We send only in our own slots, inside our passband, and never on top of a signal that we last heard in those slots.
6. A nearly finished exchange comes before a new one. The steps are RR73, then R with a report, then 73, and then a call or a plain report. Within a step, waiting repeats come first, and then new regions. A station that has used up its tries gives way for a while. Rule 10 outweighs this order.
7. A waiting repeat ([README.md](README.md#when-a-station-repeats-itself) says what that is) is passed over only for a further step, for a repeat in its own step whose station we last sent to longer ago, or while it gives way.
8. Stations that can't hear us mustn't take every slot between them. So when we've sent a reply to a station that had already used up its tries, all such stations give way in our next slot.
9. Until a station is forgotten, nothing that it says gives it back a try.
10. No slot goes to a CQ, or to a station that has gone quiet, while a station that isn't giving way is overdue. [README.md](README.md#when-a-station-is-overdue) says when that is.

## Other rules
- The messages are the standard ones of FT8 and FT4.
- One sequencer serves one band for one session, and logs each call sign at most once. A station that starts over is answered, but isn't logged again.
- A region is a four-character Maidenhead square, such as JN76. It's new until a contact in it has been logged. A station is where it last said that it was. If it hasn't said, it isn't from a new region, and logging it marks no region as worked, even if it gives its square later. A logged station is never favored for its region, since it won't be logged again.
- Only R with a report, RRR and RR73 are acknowledgments. A bare 73 isn't, because a station that gives up sends it too.
- A station that sends R with a report before ours has gone out, as after we've forgotten it, gets R and our report. Its R with a report then acknowledges nothing until it has gone back to a call or a plain report, so it's logged at its RRR or RR73. That holds even if it loses a contact, as when two sequencers have each forgotten the other halfway. A repeated RRR or RR73 does count, since the station has no other way to answer.
- Our own acknowledgment needn't be confirmed, so a contact counts once our RR73 has gone out. If it was lost, the other station repeats itself and gets another.
- If no frequency is clear, we stay silent and listen. But only a signal in our own slots can collide with ours, so on a crowded band we share a frequency with the other slots.
- Our report to a station is its strength when it first addressed us, kept within -30 and +49. It doesn't change during the exchange.
- Within a step, and after its waiting repeats, our next slot goes to a new region, a station that called us, the fewest tries, the one heard last and the strongest, in that order.
- A station has `max_tries` tries for each of our four replies: a report, R with a report, RR73 and 73. The counts start again only when it's forgotten. Where a rule speaks of its tries, it means those for the reply that it now calls for.
- A station that has used up its tries gets that reply again only when it speaks, and gives way to all others for `max_tries` of our slots after anything that we send it. One that gives way is still answered if there's nobody else.
- A repeated CQ isn't a repeat, and ranks as any other CQ does. A station that we've forgotten counts as never answered, even if it's logged.
- A logged station is sent nothing unless it speaks, and its 73 gets no reply. A stray RR73 or 73 from an unknown station gets none either.
- A CQ is answered only in the very next slot, and not if its station is logged or has a contact under way, which a stray RR73 or 73 isn't. After `max_tries` calls, that station is left alone for `forget_after_slots`.
- Stations that send in our own slots are never answered, since they can't hear us. Which slots are ours is fixed when the sequencer is made, and a `sends_in` that's neither even nor odd ends the process.
- A new sequencer may send before it has listened, since a frequency counts as clear until something has been heard on it.
- A signal is remembered until two more slots of its kind, even or odd, have been listened to. Any slot that's passed to `hear` counts, unless we ever planned to send in it. We keep our frequency until a signal in our slots comes near it, and then take the clear one that's nearest to the preferred one.
- A decode under our call sign is our own signal only in a slot that we planned to send in. In any other, it's a signal to avoid, and gets no reply.
- Free text that doesn't read as a standard message, QRZ and DE calls, contest exchanges, Fox and Hound's double messages and unresolved hashes (`<...>`) only count as signals to avoid.
- Free text that does read as one is taken for it: `S59ABC TNX73` is a call from TNX73, and `CQ FT8` is a CQ. The caller passes known free text as empty.
- A call sign has 3 to 11 letters, digits and slashes, and K1ABC/P isn't K1ABC. Angle brackets are dropped as it's read, so the caller's encoder decides what to send as a hash.
- Each `plan` withdraws the one before it, even if it says to hold, and `sent` refuses a plan that was withdrawn. `halt` withdraws nothing, so a transmission that had already gone out can still be confirmed.
- `hear` and `sent` refuse a slot that's earlier than the last one they were given. After a clock that was far ahead is set back, make a new sequencer and give it the log.
- Activity that's dated after a slot doesn't count for that slot. If it's dated two or more slots after one that's passed to `plan`, it's dropped, and nothing is sent until the operator is active again. When the watchdog has stopped us, contacts can still be completed by what's heard.
