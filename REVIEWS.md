# Reviews

## 2027-01-09, at fcceb95
No bug was found in the library. The small caller has two minor ones. Recordings below are run as `dist/replay S59ABC JN76`.

### What was tried
- A C caller made 20,000 random sessions of 290 slots, with drawn settings, picks, halts, set frequencies, garbage and unconfirmed transmissions. It checked each log entry against the text on the air, and each transmission against the watchdog, the set frequency and the signals heard. It ran on four threads, and again with sanitizers on the C side.
- A twin of each session gave the same answers, with its slots moved up to near 2^32, its decodes passed one at a time, its plans asked for twice, and refusals and needless sets and releases mixed in.
- By hand: the passband's edges, a pick on the station's own frequency, hashed and portable call signs, a report that changes, malformed recordings, and the gaps that README.md and NOTES.md name. The small caller takes 5 seconds for 100,000 callers in one slot, and 3 for a gap of 120 million slots.

### Bugs
1. **The small caller misreads a decode whose frequency has a fraction, and loses the message.**
   - Input: the lines `1 operator`, `1 -10 700.5 S59ABC K1ABC FN42` and `3`.
   - Right answer: either K1ABC gets its report in slot 2, or the line is a bad line, as it is with an SNR of `-10.5`. The station did call us.
   - What it did: it took the text to be `.5 S59ABC K1ABC FN42`, called CQ in slot 2, and exited with 0. Likewise `1 -10 9A1AA K1ABC FN42`, which has no frequency, is read as `A1AA K1ABC FN42` at 9 Hz.
2. **The small caller silently drops whatever follows a carriage return within a line.**
   - Input: `printf '1 frequency 2200\rjunk\n2\n'`, or a recording whose lines end in a bare CR, as in `printf '1 operator\r1 -10 700 S59ABC K1ABC -05\r3 -10 700 S59ABC K1ABC RR73\r'`.
   - Right answer: the first is a bad line, since the ticket allows only a whole number after `frequency`. The second either logs K1ABC, as it does with newlines, or is refused.
   - What it did: the first set 2200 Hz. The second printed nothing. Both exited with 0. Lines that end in CR LF are read correctly.

### For the owner to decide
Each of these follows the written rules, but could hurt a user. The worst is first.

1. **Setting the picked station's own frequency can silence us, and lose a nearly finished contact.** This adds to the open question in NOTES.md.
   - Input: `1 operator`, `10 -10 2200 CQ JA VK9XX QH29`, `11 -10 700 S59ABC K1ABC FN42`, `13 -10 700 S59ABC K1ABC R-03`, `13 frequency 2200` and `13 pick VK9XX`. VK9XX then repeats its CQ in each even slot, and the operator stays active.
   - K1ABC's RR73 can't go out on top of VK9XX, and we can't change slots for VK9XX until it has. Nothing is sent from slot 13 to 34, and K1ABC is forgotten, never logged. If K1ABC keeps repeating, we're still silent in slot 199. Without the `frequency` line, K1ABC is logged in slot 14 and VK9XX is called in 17.
   - The ticket says that we send "even if the station that we're working sends on it too", and that setting a frequency loses no half-finished contact. Should a partner's reply go out on a clear frequency here?
   - The small caller prints nothing for `frequency_in_use`, though README.md says to start from that caller and to show this hold to the operator.
2. **A picked station that misses our RR73 has one slot in which to ask again.** We send VK9XX RR73 in slot 7 and log it. Its repeat in slot 8 fades, so we change back and call CQ in slots 10 and 12, just when it repeats. It never gets its RR73, so the contact may be in our log alone. Should we stay a turn longer?
3. **In an unbroken pileup we never listen in our own slots.** With a new caller in each slot, we sent 100 times running on 1500 Hz, on top of a station that had begun there. Only a run of CQs pauses to listen.
4. **A weak caller can wait for ever.** With a stronger new caller in each slot, a station that called in every one got none of our 99 transmissions.
5. **A clock that's set back stops the sequencer** until the clock catches up. After `hear` for slot 1001, `hear` refuses slot 12 and `plan` holds. A new sequencer loses the half-finished contacts.
6. **K1ABC and K1ABC/P are two stations.** One that signs both ways is logged twice. One that drops its /P halfway is logged as K1ABC, and K1ABC/P is then sent our report twice more.

These were seen again too, but NOTES.md already keeps them as settled rules:
- Two sequencers that have each forgotten the other halfway trade `R-10` in 200 slots out of 200, and log nothing.
- A station that sent a report and RR73 before our report is logged when it repeats that RR73.
- `S59ABC TNX73` gets three reports, and `CQ FT8` gets a call.
- A `sends_in` of 2 aborts the process, and a new sequencer sends before it has listened.

## 2027-01-09, second review, at 0b0ed00
The library has one bug, which loses a contact, and the small caller has one more minor one. No code has changed since the review above, so its two bugs still stand. Calls below are made as S59ABC in JN76, with the default settings unless it says otherwise.

### What was tried
- 6,000 sessions against stations that run their own exchange and keep their own log, with fades, late decodes, picks, halts and restarts. The two sides' logs were compared, which found bug 1.
- 9,000 twin sessions, in which one twin got each decode before the next plan, and the other after it. With an odd or a huge `forget_after_slots` they agreed, leaving aside decodes that come after a change of slots, which NOTES.md covers.
- 10,000 sessions against a separate model of rules that are only tested: ties, CQ pauses, tries for CQs, directed CQs and each field of a log entry. They had restarts and extreme settings, and no picks. All agreed.
- A year of slots with 50 decodes in each that we listened to, and over a million stations. The slowest slot took 26 ms, and the 380 MB that it held was freed at the end.
- The release linked into a shared library, a static program and C++, and a recording cut at each byte, which never gave a wrong log entry.

### Bugs
1. **A late decode finds its station forgotten one slot too soon, and a finished contact is never logged.**
   - Input: `operator_active(1)`, and `hear(1)` with `S59ABC K1ABC -05`. In slots 2 to 21, call `plan`, and then `sent`, or an empty `hear` if it holds. K1ABC gets R-10 in slots 2, 4 and 6. Then call `plan(22)`, `hear(21)` with `S59ABC K1ABC RR73` from a later pass of the decoder, and `plan(22)` again.
   - Right answer: that `hear` logs K1ABC, and it gets 73 in slot 22, which is what happens without the first `plan(22)`. The header allows both the later pass and the second plan. K1ABC was silent for 19 slots, and README.md says that a station is forgotten after `forget_after_slots`, which is 20, "and no sooner".
   - What it did: `hear` accepted the decode and logged nothing, and we called CQ. K1ABC's repeat in slot 23 got no entry and no reply either.
   - Likewise, after `S59ABC K1ABC FN42` in slot 1, a late `R-03` at -15 dB in slot 21 gets `R-15` in place of RR73, though we had given it -10.
   - By default it's rare, since the station has to speak just 20 slots after it last did. But it happens with each even `forget_after_slots` that was tried. With 6, it loses a late answer to our third try. With 2, which `new` accepts, it loses a late answer to our first.
2. **The small caller silently drops whatever follows a zero byte in a last line that has no newline.**
   - Input: `printf '1 operator\n3 frequency 2200\0junk'`, or `printf '1 operator\n1 -10 700 S59ABC K1ABC -05\n\0\0\0\0003 -10 700 S59ABC K1ABC RR73'`.
   - Right answer: both are refused. The ticket allows only a whole number after `frequency`, and the first exits with 1 if a newline is added.
   - What it did: it accepted the first, and skipped the RR73 in the second. Both exited with 0.

### For the owner to decide
These are in addition to the six above, with the worst first.

1. **We log a station by sending RR73 after we've heard that it can't hear us.**
   - Input to the small caller: `1 operator`, `23 -10 700 S59ABC K1ABC FN42`, `25 -10 700 S59ABC K1ABC R-03`, `30 -10 700 CQ K1ABC FN42`, `32 -10 700 W9XX K1ABC -07`, `34 -10 700 W9XX K1ABC RR73`, `35 operator` and `38`.
   - While the watchdog holds us, K1ABC moves to our slots and works someone else. We still send it RR73 in slot 36, and log it. NOTES.md says that stations that send in our slots are never answered. Should that cover a reply that was already due?
   - The entry is then final. When a station that had given up before our RR73 came back and finished a contact, it gave no new entry, and the two logs had different times and reports.
2. **A restart loses a contact that only needed the other station's RR73.** If we sent R-10 and then restart, each of its RR73s is a stray, and gets no entry and no reply. `add_logged` restores only finished contacts, and README.md doesn't warn of this. It was the usual way in which a contact reached their log alone on a band with no fades.
3. **With an odd `forget_after_slots`, we can send a reply whose answer won't count.** With 5, `S59ABC K1ABC -05` in slot 1 gets R-10 in slots 2, 4 and 6. Its RR73 in slot 7 is a stray, and it's never logged.
4. **Two sequencers that start calling CQ together never find each other.** Both take 1500 Hz, and pause to listen in the same slots. All 160 of their CQs collided.
5. **A station can get 16 calls in a row.** VK9XX calls CQ in each odd slot, gets three calls, and is picked in slot 7. Its ten picked calls end in slot 26, and three more follow at once, since its rest is counted as if the pick's calls hadn't been made.
6. **Some text that a real decoder gives is taken for free text, with no warning.** `S59ABC K1ABC RR73      a3`, with a decoder's marker left on it, doesn't finish the contact. A special call sign with no digit, such as RAEM, is never answered and can't be picked, though NOTES.md doesn't say that a digit is needed.
7. **README.md offers FT4, but doesn't say to raise `spacing_hz` for it.** By default we send at 1440 Hz beside a signal at 1500 Hz, and an FT4 signal is over 80 Hz wide.
