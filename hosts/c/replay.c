// A small caller, which runs the sequencer on a recording in place of a radio.
//
//     replay CALL SQUARE < recording
//
// Each line of the recording begins with a slot's number, and those never go down:
//
//     7 -12 1450 S59ABC K1ABC FN42    a decode, with its SNR and its frequency
//     7 operator                      the operator did something
//     7 pick VK9XX                    the operator picked a station
//     7 pick                          the operator cancelled the pick
//     7 frequency 2200                the operator set our frequency
//     7 frequency                     the operator released it
//     9                               nothing happened, but time has passed
//     # a comment
//
// A line that can't be read just as it's written ends the replay, with a status of 1.
//
// The first half of this file is the station, which makes the calls to the library. That's the part
// to copy. The second half reads the recording, in place of your decoder, controls and clock.
#define _POSIX_C_SOURCE 200809L  // for getline
#include <ctype.h>
#include <inttypes.h>
#include <stdio.h>
#include <stdlib.h>
#include <string.h>

#include "sequencer.h"

static void die(const char *why, const char *detail) {
  fprintf(stderr, "replay: %s%s\n", why, detail);
  exit(1);
}

// ---- The station ----

typedef struct {
  sequencer_Sequencer sequencer;
  uint32_t slot;  // the current one
  bool is_transmitting;
} Station;

// What the operator can do. Each of these counts as activity, and ANYTHING_ELSE does no more.
typedef enum { PICK, CANCEL_PICK, SET_FREQUENCY, RELEASE_FREQUENCY, ANYTHING_ELSE } Action;

static sequencer_Bytes bytes(const char *text) {
  return (sequencer_Bytes){(const uint8_t *)text, strlen(text)};
}

static Station open_station(const char *call, const char *square) {
  sequencer_Settings settings = sequencer_default_settings();
  sequencer_SequencerOrBadSetting made = sequencer_Sequencer_new(bytes(call), bytes(square), &settings);
  if (made.kind != sequencer_SequencerOrBadSetting_ok) die("bad call sign or square", "");
  return (Station){.sequencer = made.ok};
}

static void close_station(Station *station) { sequencer_drop_Sequencer(&station->sequencer); }

// The library's texts have no zero byte after them, so they're printed with their size.
static void write_log(const sequencer_LogEntry *entry) {
  printf("%3" PRIu32 " LOG %.*s", entry->last_slot, (int)entry->call.size, entry->call.data);
  if (entry->square.is_some) printf(" in %.*s", (int)entry->square.value.size, entry->square.value.data);
  printf(", sent %+03d, received %+03d\n", (int)entry->report_sent, (int)entry->report_received);
}

static void hear(Station *station, sequencer_DecodeSlice decodes) {
  sequencer_LogEntryListOrRefusal heard = sequencer_Sequencer_hear(&station->sequencer, station->slot, decodes);
  if (heard.kind != sequencer_LogEntryListOrRefusal_ok) die("the decodes were refused", "");
  for (size_t i = 0; i < heard.ok.size; i++) write_log(&heard.ok.data[i]);
  sequencer_drop_LogEntryList(&heard.ok);
}

// Returns whether we transmitted.
static bool transmit(Station *station) {
  sequencer_Plan plan = sequencer_Sequencer_plan(&station->sequencer, station->slot);
  if (plan.kind != sequencer_Plan_send) return false;  // A real station shows `plan.hold` to its operator.

  // A real station keys its transmitter here, and calls `sent` when the message is out.
  printf("%3" PRIu32 " TX  %4d Hz  %.*s\n", station->slot, plan.send.hz, (int)plan.send.text.size, plan.send.text.data);
  sequencer_drop_Plan(&plan);

  sequencer_LogEntryOrNoneOrRefusal sent = sequencer_Sequencer_sent(&station->sequencer, station->slot);
  if (sent.kind != sequencer_LogEntryOrNoneOrRefusal_ok) die("the transmission was refused", "");
  if (sent.ok.is_some) write_log(&sent.ok.value);
  sequencer_drop_LogEntryOrNone(&sent.ok);
  return true;
}

static void pick(Station *station, const char *call) {
  static const char *const reasons[] = {
      [sequencer_BadPick_not_a_call_sign] = "not a call sign",
      [sequencer_BadPick_logged] = "logged",
      [sequencer_BadPick_not_heard] = "not heard",
  };
  sequencer_NothingOrBadPick picked = sequencer_Sequencer_pick(&station->sequencer, station->slot, bytes(call));
  if (picked.kind == sequencer_NothingOrBadPick_ok) return;
  printf("%3" PRIu32 " pick %s refused: %s\n", station->slot, call, reasons[picked.failed]);
}

static void set_frequency(Station *station, const char *number) {
  static const char *const reasons[] = {
      [sequencer_BadFrequency_too_low] = "too low",
      [sequencer_BadFrequency_too_high] = "too high",
  };
  // A number that doesn't fit is read as the nearest that does, which is refused just the same.
  sequencer_NothingOrBadFrequency set = sequencer_Sequencer_set_frequency(&station->sequencer, strtoll(number, NULL, 10));
  if (set.kind == sequencer_NothingOrBadFrequency_ok) return;
  printf("%3" PRIu32 " frequency %s refused: %s\n", station->slot, number, reasons[set.failed]);
}

// The clock calls this as each slot ends.
static void on_next_slot(Station *station) {
  // A slot in which nothing was heard is passed on too.
  if (!station->is_transmitting) hear(station, (sequencer_DecodeSlice){NULL, 0});
  station->slot++;
  station->is_transmitting = transmit(station);
}

// The decoder calls this with each message that it finds.
static void on_decode(Station *station, const char *text, int32_t snr, int32_t hz) {
  if (station->is_transmitting) return;  // The receiver is off.
  printf("%3" PRIu32 " RX  %4" PRId32 " Hz  %s\n", station->slot, hz, text);
  sequencer_Decode decode = {.text = bytes(text), .snr = snr, .hz = hz};
  hear(station, (sequencer_DecodeSlice){&decode, 1});
}

// The controls call this. The text is the call sign to pick, or the frequency to set.
static void on_operator(Station *station, Action action, const char *text) {
  sequencer_Sequencer_operator_active(&station->sequencer, station->slot);
  switch (action) {
    case PICK: pick(station, text); break;
    case CANCEL_PICK: sequencer_Sequencer_cancel_pick(&station->sequencer); break;
    case SET_FREQUENCY: set_frequency(station, text); break;
    case RELEASE_FREQUENCY: sequencer_Sequencer_release_frequency(&station->sequencer); break;
    case ANYTHING_ELSE: break;
  }
}

// ---- The recording ----

// The most bytes before a line's newline. It's what fitted, with that and a zero byte, in the
// 256-byte buffer that lines were once read into, and it's kept so that the same recordings are
// refused. The library has no such limit. A frequency's line can be longer, so that a number of any
// size is refused and the replay goes on.
enum { MAX_LINE = 254 };

typedef struct {
  enum { COMMENT, SLOT_ONLY, DECODE, OPERATOR, MALFORMED } kind;
  long long slot;    // negative if the line has none
  Action action;     // for OPERATOR
  const char *text;  // a decode's message, or what the action is given
  int32_t snr, hz;   // for DECODE
} Line;

// Cuts off the line's ending, and returns its size without the newline. A carriage return counts.
static size_t trim_line(char *text, size_t size) {
  if (memchr(text, 0, size)) die("bad line: ", "it has a zero byte");
  if (text[size - 1] == '\n') text[--size] = 0;
  if (size > 0 && text[size - 1] == '\r') text[size - 1] = 0;
  if (strchr(text, '\r')) die("bad line: ", "it has a carriage return before its end");
  return size;
}

// Reads white space and then a whole number that fits in 32 bits, and moves past them.
static bool read_number(const char **text, int32_t *number) {
  if (!isspace((unsigned char)**text)) return false;
  char *end;
  long long value = strtoll(*text, &end, 10);
  if (end == *text || value < INT32_MIN || value > INT32_MAX) return false;
  *number = (int32_t)value;
  *text = end;
  return true;
}

// Reads a text such as " -12 1450 CQ K1ABC", and returns false if it isn't a decode.
static bool read_decode(const char *text, Line *line) {
  if (!read_number(&text, &line->snr) || !read_number(&text, &line->hz)) return false;
  if (*text && !isspace((unsigned char)*text)) return false;
  while (isspace((unsigned char)*text)) text++;
  line->text = text;
  return true;
}

// Returns the rest of the text, or NULL if it doesn't begin with this.
static const char *after(const char *start, const char *text) {
  return strncmp(text, start, strlen(start)) == 0 ? text + strlen(start) : NULL;
}

static bool is_whole_number(const char *text) {
  const char *digits = text + (*text == '-' || *text == '+');
  return *digits && digits[strspn(digits, "0123456789")] == 0;
}

// Reads a text such as " pick VK9XX", and returns false if it isn't something that an operator does.
static bool read_action(const char *text, Line *line) {
  if (strcmp(text, " operator") == 0) line->action = ANYTHING_ELSE;
  else if (strcmp(text, " pick") == 0) line->action = CANCEL_PICK;
  else if (strcmp(text, " frequency") == 0) line->action = RELEASE_FREQUENCY;
  else if ((line->text = after(" pick ", text))) line->action = PICK;
  else if ((line->text = after(" frequency ", text)) && is_whole_number(line->text)) line->action = SET_FREQUENCY;
  else return false;
  return true;
}

// An empty line counts as a comment.
static Line parse_line(const char *text) {
  if (text[0] == '#' || text[0] == 0) return (Line){.kind = COMMENT};

  char *rest;
  Line line = {.kind = MALFORMED, .slot = strtoll(text, &rest, 10)};
  if (rest == text) line.slot = -1;

  if (*rest == 0) line.kind = SLOT_ONLY;
  else if (read_decode(rest, &line)) line.kind = DECODE;
  else if (read_action(rest, &line)) line.kind = OPERATOR;
  return line;
}

static bool is_too_long(const Line *line, size_t size) {
  return size > MAX_LINE && !(line->kind == OPERATOR && line->action == SET_FREQUENCY);
}

// The slots before a malformed line are still played.
static void play(Station *station, const Line *line, const char *text) {
  while (station->slot < line->slot) on_next_slot(station);
  if (line->kind == DECODE) on_decode(station, line->text, line->snr, line->hz);
  if (line->kind == OPERATOR) on_operator(station, line->action, line->text);
  if (line->kind == MALFORMED) die("bad line: ", text);
}

// The clock starts at the first line's slot.
static void replay(Station *station) {
  bool has_begun = false;
  char *text = NULL;
  size_t capacity = 0;
  ssize_t bytes_read;
  while ((bytes_read = getline(&text, &capacity, stdin)) > 0 && !ferror(stdin)) {
    size_t size = trim_line(text, (size_t)bytes_read);
    Line line = parse_line(text);
    if (is_too_long(&line, size)) die("a line is too long", "");
    if (line.kind == COMMENT) continue;
    if (line.slot < station->slot || line.slot > UINT32_MAX) die("bad slot: ", text);

    if (!has_begun) station->slot = (uint32_t)line.slot;
    has_begun = true;
    play(station, &line, text);
  }
  free(text);
}

int main(int argc, char **argv) {
  if (argc != 3) die("usage: replay CALL SQUARE < recording", "");

  Station station = open_station(argv[1], argv[2]);
  replay(&station);
  close_station(&station);
  if (ferror(stdin) || !feof(stdin)) die("couldn't read the recording", "");
  if (fflush(stdout) != 0 || ferror(stdout)) die("couldn't write the log", "");
}
