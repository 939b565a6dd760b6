# Radio Contact Sequencer

A library for C programs that chooses what an amateur station sends in each time slot, and says when a contact can be logged.
