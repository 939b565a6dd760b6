// A small caller, which runs the sequencer on a recording in place of a radio.
//
//     replay CALL SQUARE < recording
//
// Each line of the recording begins with a slot's number, and those never go down:
//
//     7 -12 1450 S59ABC K1ABC FN42    a decode, with its SNR and its frequency
//     7 operator                      the operator did something
//     7 pick VK9XX                    the operator picked a station
//     7 pick                          the operator cancelled the pick
//     7 frequency 2200                the operator set our frequency
//     7 frequency                     the operator released it
//     9                               nothing happened, but time has passed
//     # a comment
//
// A line that can't be read just as it's written ends the replay, with a status of 1.
#define _POSIX_C_SOURCE 200809L  // for getline
#include <ctype.h>
#include <inttypes.h>
#include <stdio.h>
#include <stdlib.h>
#include <string.h>

#include "sequencer.h"

// A frequency's line can be longer, so that a number of any size is refused and the replay goes on.
enum { MAX_LINE = 254 };

static void die(const char *why, const char *detail) {
  fprintf(stderr, "replay: %s%s\n", why, detail);
  exit(1);
}

static sequencer_Bytes bytes(const char *text) {
  return (sequencer_Bytes){(const uint8_t *)text, strlen(text)};
}

// The library's texts have no zero byte after them, so they're printed with their size.
static void write_log(const sequencer_LogEntry *entry) {
  printf("%3" PRIu32 " LOG %.*s", entry->last_slot, (int)entry->call.size, entry->call.data);
  if (entry->square.is_some) printf(" in %.*s", (int)entry->square.value.size, entry->square.value.data);
  printf(", sent %+03d, received %+03d\n", (int)entry->report_sent, (int)entry->report_received);
}

static void hear(sequencer_Sequencer *station, uint32_t slot, sequencer_DecodeSlice decodes) {
  sequencer_LogEntryListOrRefusal heard = sequencer_Sequencer_hear(station, slot, decodes);
  if (heard.kind != sequencer_LogEntryListOrRefusal_ok) die("the decodes were refused", "");
  for (size_t i = 0; i < heard.ok.size; i++) write_log(&heard.ok.data[i]);
  sequencer_drop_LogEntryList(&heard.ok);
}

// Returns whether we transmitted.
static bool begin_slot(sequencer_Sequencer *station, uint32_t slot) {
  sequencer_Plan plan = sequencer_Sequencer_plan(station, slot);
  if (plan.kind != sequencer_Plan_send) return false;

  // A real station keys its transmitter here, and calls `sent` when the message is out.
  printf("%3" PRIu32 " TX  %4d Hz  %.*s\n", slot, plan.send.hz, (int)plan.send.text.size, plan.send.text.data);
  sequencer_drop_Plan(&plan);

  sequencer_LogEntryOrNoneOrRefusal sent = sequencer_Sequencer_sent(station, slot);
  if (sent.kind != sequencer_LogEntryOrNoneOrRefusal_ok) die("the transmission was refused", "");
  if (sent.ok.is_some) write_log(&sent.ok.value);
  sequencer_drop_LogEntryOrNone(&sent.ok);
  return true;
}

static void pick(sequencer_Sequencer *station, uint32_t slot, const char *call) {
  static const char *const reasons[] = {
      [sequencer_BadPick_not_a_call_sign] = "not a call sign",
      [sequencer_BadPick_logged] = "logged",
      [sequencer_BadPick_not_heard] = "not heard",
  };
  sequencer_NothingOrBadPick picked = sequencer_Sequencer_pick(station, slot, bytes(call));
  if (picked.kind == sequencer_NothingOrBadPick_ok) return;
  printf("%3" PRIu32 " pick %s refused: %s\n", slot, call, reasons[picked.failed]);
}

// Returns the whole number in a text such as " frequency 2200", or NULL for any other text.
static const char *frequency_in(const char *text) {
  if (strncmp(text, " frequency ", strlen(" frequency ")) != 0) return NULL;
  const char *number = text + strlen(" frequency ");
  const char *digits = number + (*number == '-' || *number == '+');
  return *digits && digits[strspn(digits, "0123456789")] == 0 ? number : NULL;
}

static void set_frequency(sequencer_Sequencer *station, uint32_t slot, const char *number) {
  static const char *const reasons[] = {
      [sequencer_BadFrequency_too_low] = "too low",
      [sequencer_BadFrequency_too_high] = "too high",
  };
  // A number that doesn't fit is read as the nearest that does, which is refused just the same.
  sequencer_NothingOrBadFrequency set = sequencer_Sequencer_set_frequency(station, strtoll(number, NULL, 10));
  if (set.kind == sequencer_NothingOrBadFrequency_ok) return;
  printf("%3" PRIu32 " frequency %s refused: %s\n", slot, number, reasons[set.failed]);
}

// Reads white space and then a whole number that fits in 32 bits, and moves past them.
static bool read_number(const char **text, int32_t *number) {
  if (!isspace((unsigned char)**text)) return false;
  char *end;
  long long value = strtoll(*text, &end, 10);
  if (end == *text || value < INT32_MIN || value > INT32_MAX) return false;
  *number = (int32_t)value;
  *text = end;
  return true;
}

// Reads a text such as " -12 1450 CQ K1ABC", and returns its message, or NULL if it isn't a decode.
static const char *read_decode(const char *text, int32_t *snr, int32_t *hz) {
  if (!read_number(&text, snr) || !read_number(&text, hz)) return NULL;
  if (*text && !isspace((unsigned char)*text)) return NULL;
  while (isspace((unsigned char)*text)) text++;
  return text;
}

static void replay(sequencer_Sequencer *station) {
  bool has_begun = false, is_transmitting = false;
  uint32_t now = 0;
  char *line = NULL;
  size_t capacity = 0;
  ssize_t size;
  while ((size = getline(&line, &capacity, stdin)) > 0 && !ferror(stdin)) {
    if (memchr(line, 0, (size_t)size)) die("bad line: ", "it has a zero byte");
    if (line[size - 1] == '\n') line[--size] = 0;
    if (size > 0 && line[size - 1] == '\r') line[size - 1] = 0;
    if (strchr(line, '\r')) die("bad line: ", "it has a carriage return before its end");

    char *rest;
    long long slot = strtoll(line, &rest, 10);
    const char *frequency = frequency_in(rest);
    if (size > MAX_LINE && !frequency) die("a line is too long", "");
    if (line[0] == '#' || line[0] == 0) continue;
    if (rest == line || slot < now || slot > UINT32_MAX) die("bad slot: ", line);
    if (!has_begun) now = (uint32_t)slot;
    has_begun = true;

    while (now < slot) {
      // A slot in which nothing was heard is passed on too.
      if (!is_transmitting) hear(station, now, (sequencer_DecodeSlice){NULL, 0});
      is_transmitting = begin_slot(station, ++now);
    }

    int32_t snr, hz;
    const char *text = read_decode(rest, &snr, &hz);
    if (text) {
      if (is_transmitting) continue;  // The receiver is off.
      printf("%3" PRIu32 " RX  %4" PRId32 " Hz  %s\n", now, hz, text);
      sequencer_Decode decode = {.text = bytes(text), .snr = snr, .hz = hz};
      hear(station, now, (sequencer_DecodeSlice){&decode, 1});
    } else if (strcmp(rest, " operator") == 0) {
      sequencer_Sequencer_operator_active(station, now);
    } else if (strcmp(rest, " pick") == 0) {
      sequencer_Sequencer_operator_active(station, now);
      sequencer_Sequencer_cancel_pick(station);
    } else if (strncmp(rest, " pick ", strlen(" pick ")) == 0) {
      sequencer_Sequencer_operator_active(station, now);
      pick(station, now, rest + strlen(" pick "));
    } else if (strcmp(rest, " frequency") == 0) {
      sequencer_Sequencer_operator_active(station, now);
      sequencer_Sequencer_release_frequency(station);
    } else if (frequency) {
      sequencer_Sequencer_operator_active(station, now);
      set_frequency(station, now, frequency);
    } else if (*rest) {
      die("bad line: ", line);
    }
  }
  free(line);
}

int main(int argc, char **argv) {
  if (argc != 3) die("usage: replay CALL SQUARE < recording", "");

  sequencer_Settings settings = sequencer_default_settings();
  sequencer_SequencerOrBadSetting made = sequencer_Sequencer_new(bytes(argv[1]), bytes(argv[2]), &settings);
  if (made.kind != sequencer_SequencerOrBadSetting_ok) die("bad call sign or square", "");

  replay(&made.ok);
  sequencer_drop_Sequencer(&made.ok);
  if (ferror(stdin) || !feof(stdin)) die("couldn't read the recording", "");
  if (fflush(stdout) != 0 || ferror(stdout)) die("couldn't write the log", "");
}
