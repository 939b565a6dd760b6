# Notes

## Open questions about the spec
- **Which mode?** The spec names none. Its description fits FT8 and FT4, so the messages are their standard ones.
- **When is it the same contact?** One sequencer serves one band for one session, and logs each call sign at most once. A station that starts over is answered, but isn't logged again.
- **What is a region?** A four-character Maidenhead square, such as JN76, since that's what the messages carry. It's new until a contact in it has been logged.
- **Is a bare 73 an acknowledgment?** No, because a station that gives up sends it too. Only R with a report, RRR and RR73 are.
- **Must our own acknowledgment be confirmed?** No. Someone has to send the last message, so a contact counts once our RR73 has gone out. If it was lost, the other station repeats itself and gets another.

## Rules that must always hold
1. No station is logged twice.
2. A contact is logged only after both reports were exchanged and acknowledged, and with the reports that were on the air.
3. A station that repeats its last message gets the matching reply, even after it was logged.
4. Nothing is sent once the set number of slots has passed without operator activity.
5. We send only in our own slots, inside our passband, and never on top of a signal that we last heard in those slots.
6. A nearly finished exchange comes before a new one, and among new ones, a new region comes first.
