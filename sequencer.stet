// Chooses what an amateur station sends in each of its time slots, and says when a contact can be
// logged.
