# Reviews

## 2027-01-09, at fcceb95
No bug was found in the library. The small caller has two minor ones. Recordings below are run as `dist/replay S59ABC JN76`.

### What was tried
- A C caller made 20,000 random sessions of 290 slots, with drawn settings, picks, halts, set frequencies, garbage and unconfirmed transmissions. It checked each log entry against the text on the air, and each transmission against the watchdog, the set frequency and the signals heard. It ran on four threads, and again with sanitizers on the C side.
- A twin of each session gave the same answers, with its slots moved up to near 2^32, its decodes passed one at a time, its plans asked for twice, and refusals and needless sets and releases mixed in.
- By hand: the passband's edges, a pick on the station's own frequency, hashed and portable call signs, a report that changes, malformed recordings, and the gaps that README.md and NOTES.md name. The small caller takes 5 seconds for 100,000 callers in one slot, and 3 for a gap of 120 million slots.

### Bugs
1. **The small caller misreads a decode whose frequency has a fraction, and loses the message.**
   - Input: the lines `1 operator`, `1 -10 700.5 S59ABC K1ABC FN42` and `3`.
   - Right answer: either K1ABC gets its report in slot 2, or the line is a bad line, as it is with an SNR of `-10.5`. The station did call us.
   - What it did: it took the text to be `.5 S59ABC K1ABC FN42`, called CQ in slot 2, and exited with 0. Likewise `1 -10 9A1AA K1ABC FN42`, which has no frequency, is read as `A1AA K1ABC FN42` at 9 Hz.
2. **The small caller silently drops whatever follows a carriage return within a line.**
   - Input: `printf '1 frequency 2200\rjunk\n2\n'`, or a recording whose lines end in a bare CR, as in `printf '1 operator\r1 -10 700 S59ABC K1ABC -05\r3 -10 700 S59ABC K1ABC RR73\r'`.
   - Right answer: the first is a bad line, since the ticket allows only a whole number after `frequency`. The second either logs K1ABC, as it does with newlines, or is refused.
   - What it did: the first set 2200 Hz. The second printed nothing. Both exited with 0. Lines that end in CR LF are read correctly.

### For the owner to decide
Each of these follows the written rules, but could hurt a user. The worst is first.

1. **Setting the picked station's own frequency can silence us, and lose a nearly finished contact.** This adds to the open question in NOTES.md.
   - Input: `1 operator`, `10 -10 2200 CQ JA VK9XX QH29`, `11 -10 700 S59ABC K1ABC FN42`, `13 -10 700 S59ABC K1ABC R-03`, `13 frequency 2200` and `13 pick VK9XX`. VK9XX then repeats its CQ in each even slot, and the operator stays active.
   - K1ABC's RR73 can't go out on top of VK9XX, and we can't change slots for VK9XX until it has. Nothing is sent from slot 13 to 34, and K1ABC is forgotten, never logged. If K1ABC keeps repeating, we're still silent in slot 199. Without the `frequency` line, K1ABC is logged in slot 14 and VK9XX is called in 17.
   - The ticket says that we send "even if the station that we're working sends on it too", and that setting a frequency loses no half-finished contact. Should a partner's reply go out on a clear frequency here?
   - The small caller prints nothing for `frequency_in_use`, though README.md says to start from that caller and to show this hold to the operator.
2. **A picked station that misses our RR73 has one slot in which to ask again.** We send VK9XX RR73 in slot 7 and log it. Its repeat in slot 8 fades, so we change back and call CQ in slots 10 and 12, just when it repeats. It never gets its RR73, so the contact may be in our log alone. Should we stay a turn longer?
3. **In an unbroken pileup we never listen in our own slots.** With a new caller in each slot, we sent 100 times running on 1500 Hz, on top of a station that had begun there. Only a run of CQs pauses to listen.
4. **A weak caller can wait for ever.** With a stronger new caller in each slot, a station that called in every one got none of our 99 transmissions.
5. **A clock that's set back stops the sequencer** until the clock catches up. After `hear` for slot 1001, `hear` refuses slot 12 and `plan` holds. A new sequencer loses the half-finished contacts.
6. **K1ABC and K1ABC/P are two stations.** One that signs both ways is logged twice. One that drops its /P halfway is logged as K1ABC, and K1ABC/P is then sent our report twice more.

These were seen again too, but NOTES.md already keeps them as settled rules:
- Two sequencers that have each forgotten the other halfway trade `R-10` in 200 slots out of 200, and log nothing.
- A station that sent a report and RR73 before our report is logged when it repeats that RR73.
- `S59ABC TNX73` gets three reports, and `CQ FT8` gets a call.
- A `sends_in` of 2 aborts the process, and a new sequencer sends before it has listened.
