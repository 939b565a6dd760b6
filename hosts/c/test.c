// Tests what only C can get wrong or see: raw bytes, refusals, ownership and a very full slot.
#include <stdio.h>
#include <stdlib.h>
#include <string.h>

#include "sequencer.h"

#define EXPECT(condition) \
  do { \
    if (!(condition)) { \
      fprintf(stderr, "test.c:%d: failed: %s\n", __LINE__, #condition); \
      exit(1); \
    } \
  } while (0)

static sequencer_Bytes bytes(const char *text) {
  return (sequencer_Bytes){(const uint8_t *)text, strlen(text)};
}

static sequencer_Sequencer club(uint32_t active_in) {
  sequencer_Settings settings = sequencer_default_settings();
  sequencer_SequencerOrBadSetting made = sequencer_Sequencer_new(bytes("S59ABC"), bytes("JN76"), &settings);
  EXPECT(made.kind == sequencer_SequencerOrBadSetting_ok);
  sequencer_Sequencer_operator_active(&made.ok, active_in);
  return made.ok;
}

static void hear_without_logging(sequencer_Sequencer *station, uint32_t slot, sequencer_Decode *decodes, size_t count) {
  sequencer_LogEntryListOrRefusal heard = sequencer_Sequencer_hear(station, slot, (sequencer_DecodeSlice){decodes, count});
  EXPECT(heard.kind == sequencer_LogEntryListOrRefusal_ok && heard.ok.size == 0);
  sequencer_drop_LogEntryList(&heard.ok);
}

static bool plans(sequencer_Sequencer *station, uint32_t slot, const char *text) {
  sequencer_Plan plan = sequencer_Sequencer_plan(station, slot);
  bool is_same = plan.kind == sequencer_Plan_send && plan.send.text.size == strlen(text) &&
                 memcmp(plan.send.text.data, text, strlen(text)) == 0;
  sequencer_drop_Plan(&plan);
  return is_same;
}

static void test_mistakes_are_refused(void) {
  sequencer_Settings zeroed = {0};
  sequencer_SequencerOrBadSetting made = sequencer_Sequencer_new(bytes("S59ABC"), bytes("JN76"), &zeroed);
  EXPECT(made.kind == sequencer_SequencerOrBadSetting_failed && made.failed == sequencer_BadSetting_max_tries);

  sequencer_Sequencer station = club(0);
  sequencer_LogEntryOrNoneOrRefusal sent = sequencer_Sequencer_sent(&station, 2);
  EXPECT(sent.kind == sequencer_LogEntryOrNoneOrRefusal_failed && sent.failed == sequencer_Refusal_not_planned);
  sequencer_drop_Sequencer(&station);
}

static void test_garbage_and_extremes_stop_nothing(void) {
  sequencer_Sequencer station = club(UINT32_MAX - 3);
  sequencer_Decode decodes[] = {
      {.text = bytes("\xff\xfe \xc3"), .snr = INT32_MAX, .hz = INT32_MAX},
      {.text = {NULL, 0}, .snr = 0, .hz = 0},
      {.text = bytes("S59ABC K1ABC FN42"), .snr = INT32_MIN, .hz = INT32_MIN},
  };
  hear_without_logging(&station, UINT32_MAX - 2, decodes, 3);
  EXPECT(plans(&station, UINT32_MAX - 1, "K1ABC S59ABC -30"));
  sequencer_drop_Sequencer(&station);
}

// A real slot has about fifty decodes. The callers' texts are freed before they're answered.
static void test_a_huge_pileup(void) {
  enum { CALLERS = 100000, STRONGEST = 54321 };
  char(*texts)[32] = calloc(CALLERS, sizeof *texts);
  sequencer_Decode *decodes = calloc(CALLERS, sizeof *decodes);
  EXPECT(texts && decodes);
  for (int i = 0; i < CALLERS; i++) {
    snprintf(texts[i], sizeof texts[i], "S59ABC K%dA FN42", i);
    decodes[i] = (sequencer_Decode){.text = bytes(texts[i]), .snr = i == STRONGEST ? 5 : -10, .hz = i};
  }

  sequencer_Sequencer station = club(0);
  hear_without_logging(&station, 1, decodes, CALLERS);
  free(texts);
  free(decodes);
  EXPECT(plans(&station, 2, "K54321A S59ABC +05"));
  sequencer_drop_Sequencer(&station);
}

int main(void) {
  test_mistakes_are_refused();
  test_garbage_and_extremes_stop_nothing();
  test_a_huge_pileup();
}
