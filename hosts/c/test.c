// Tests what only C can get wrong or see: raw bytes, refusals, ownership and a very full slot.
#include <stdio.h>
#include <stdlib.h>
#include <string.h>

#include "sequencer.h"

#define EXPECT(condition) \
  do { \
    if (!(condition)) { \
      fprintf(stderr, "test.c:%d: failed: %s\n", __LINE__, #condition); \
      exit(1); \
    } \
  } while (0)

static sequencer_Bytes bytes(const char *text) {
  return (sequencer_Bytes){(const uint8_t *)text, strlen(text)};
}

static sequencer_Sequencer club(uint32_t active_in) {
  sequencer_Settings settings = sequencer_default_settings();
  sequencer_SequencerOrBadSetting made = sequencer_Sequencer_new(bytes("S59ABC"), bytes("JN76"), &settings);
  EXPECT(made.kind == sequencer_SequencerOrBadSetting_ok);
  sequencer_Sequencer_operator_active(&made.ok, active_in);
  return made.ok;
}

static void hear_without_logging(sequencer_Sequencer *station, uint32_t slot, sequencer_Decode *decodes, size_t count) {
  sequencer_LogEntryListOrRefusal heard = sequencer_Sequencer_hear(station, slot, (sequencer_DecodeSlice){decodes, count});
  EXPECT(heard.kind == sequencer_LogEntryListOrRefusal_ok && heard.ok.size == 0);
  sequencer_drop_LogEntryList(&heard.ok);
}

static bool plans(sequencer_Sequencer *station, uint32_t slot, const char *text) {
  sequencer_Plan plan = sequencer_Sequencer_plan(station, slot);
  bool is_same = plan.kind == sequencer_Plan_send && plan.send.text.size == strlen(text) &&
                 memcmp(plan.send.text.data, text, strlen(text)) == 0;
  sequencer_drop_Plan(&plan);
  return is_same;
}

static void test_mistakes_are_refused(void) {
  sequencer_Settings zeroed = {0};
  sequencer_SequencerOrBadSetting made = sequencer_Sequencer_new(bytes("S59ABC"), bytes("JN76"), &zeroed);
  EXPECT(made.kind == sequencer_SequencerOrBadSetting_failed && made.failed == sequencer_BadSetting_max_tries);

  sequencer_Sequencer station = club(0);
  sequencer_LogEntryOrNoneOrRefusal sent = sequencer_Sequencer_sent(&station, 2);
  EXPECT(sent.kind == sequencer_LogEntryOrNoneOrRefusal_failed && sent.failed == sequencer_Refusal_not_planned);
  sequencer_drop_Sequencer(&station);
}

static void test_garbage_and_extremes_stop_nothing(void) {
  sequencer_Sequencer station = club(UINT32_MAX - 3);
  sequencer_Decode decodes[] = {
      {.text = bytes("\xff\xfe \xc3"), .snr = INT32_MAX, .hz = INT32_MAX},
      {.text = {NULL, 0}, .snr = 0, .hz = 0},
      {.text = bytes("S59ABC K1ABC FN42"), .snr = INT32_MIN, .hz = INT32_MIN},
  };
  hear_without_logging(&station, UINT32_MAX - 2, decodes, 3);
  EXPECT(plans(&station, UINT32_MAX - 1, "K1ABC S59ABC -30"));
  sequencer_drop_Sequencer(&station);
}

// A real slot has about fifty decodes. The callers' texts are freed before they're answered.
static void test_a_huge_pileup(void) {
  enum { CALLERS = 100000, STRONGEST = 54321 };
  char(*texts)[32] = calloc(CALLERS, sizeof *texts);
  sequencer_Decode *decodes = calloc(CALLERS, sizeof *decodes);
  EXPECT(texts && decodes);
  for (int i = 0; i < CALLERS; i++) {
    snprintf(texts[i], sizeof texts[i], "S59ABC K%dA FN42", i);
    decodes[i] = (sequencer_Decode){.text = bytes(texts[i]), .snr = i == STRONGEST ? 5 : -10, .hz = i};
  }

  sequencer_Sequencer station = club(0);
  hear_without_logging(&station, 1, decodes, CALLERS);
  free(texts);
  free(decodes);
  EXPECT(plans(&station, 2, "K54321A S59ABC +05"));
  sequencer_drop_Sequencer(&station);
}

// The pick's text is overwritten before it's used, and none of the callers delays the change.
static void test_a_pick_in_a_huge_pileup(void) {
  enum { CALLERS = 100000 };
  char(*texts)[32] = calloc(CALLERS, sizeof *texts);
  sequencer_Decode *decodes = calloc(CALLERS, sizeof *decodes);
  EXPECT(texts && decodes);
  sequencer_Sequencer station = club(0);
  for (uint32_t slot = 1; slot <= 2; slot++) {
    for (int i = 0; i < CALLERS; i++) {
      snprintf(texts[i], sizeof texts[i], "S59ABC %c%dA FN42", slot == 1 ? 'K' : 'W', i);
      decodes[i] = (sequencer_Decode){.text = bytes(texts[i]), .snr = -10, .hz = 700};
    }
    hear_without_logging(&station, slot, decodes, CALLERS);
  }
  free(texts);
  free(decodes);

  EXPECT(!sequencer_Sequencer_picked(&station).is_some);
  char call[] = "w54321a";
  EXPECT(sequencer_Sequencer_pick(&station, 2, bytes(call)).kind == sequencer_NothingOrBadPick_ok);
  call[0] = 0;
  sequencer_NothingOrBadPick garbage = sequencer_Sequencer_pick(&station, UINT32_MAX, bytes("K1\xff\xfe"));
  EXPECT(garbage.kind == sequencer_NothingOrBadPick_failed && garbage.failed == sequencer_BadPick_not_a_call_sign);

  sequencer_TextOrNone picked = sequencer_Sequencer_picked(&station);
  EXPECT(picked.is_some && picked.value.size == 7 && memcmp(picked.value.data, "W54321A", 7) == 0);
  sequencer_drop_TextOrNone(&picked);

  EXPECT(sequencer_Sequencer_our_slots(&station) == sequencer_Parity_even);
  EXPECT(plans(&station, 3, "W54321A S59ABC JN76"));
  EXPECT(sequencer_Sequencer_our_slots(&station) == sequencer_Parity_odd);

  sequencer_Sequencer_cancel_pick(&station);
  sequencer_Plan plan = sequencer_Sequencer_plan(&station, 5);
  EXPECT(plan.kind == sequencer_Plan_hold && plan.hold == sequencer_Hold_changing_slots);
  sequencer_drop_Sequencer(&station);
}

// The signals are 1 Hz apart, from 2200 Hz up.
static void test_a_set_frequency_in_a_huge_pileup(void) {
  enum { SIGNALS = 100000 };
  sequencer_Decode *decodes = calloc(SIGNALS, sizeof *decodes);
  EXPECT(decodes);
  for (int i = 0; i < SIGNALS; i++) decodes[i].hz = 2200 + i;
  sequencer_Sequencer station = club(0);
  hear_without_logging(&station, 0, decodes, SIGNALS);
  free(decodes);

  EXPECT(!sequencer_Sequencer_fixed_frequency(&station).is_some);
  EXPECT(sequencer_Sequencer_set_frequency(&station, 2141).kind == sequencer_NothingOrBadFrequency_ok);
  sequencer_NothingOrBadFrequency huge = sequencer_Sequencer_set_frequency(&station, (INT64_C(1) << 32) + 1500);
  EXPECT(huge.kind == sequencer_NothingOrBadFrequency_failed && huge.failed == sequencer_BadFrequency_too_high);
  EXPECT(sequencer_Sequencer_fixed_frequency(&station).is_some);
  EXPECT(sequencer_Sequencer_fixed_frequency(&station).value == 2141);
  sequencer_Plan plan = sequencer_Sequencer_plan(&station, 2);
  EXPECT(plan.kind == sequencer_Plan_hold && plan.hold == sequencer_Hold_frequency_in_use);

  EXPECT(sequencer_Sequencer_set_frequency(&station, 2140).kind == sequencer_NothingOrBadFrequency_ok);
  plan = sequencer_Sequencer_plan(&station, 2);
  EXPECT(plan.kind == sequencer_Plan_send && plan.send.hz == 2140);
  sequencer_drop_Plan(&plan);

  sequencer_Sequencer_release_frequency(&station);
  EXPECT(!sequencer_Sequencer_fixed_frequency(&station).is_some);
  sequencer_drop_Sequencer(&station);
}

int main(void) {
  test_mistakes_are_refused();
  test_garbage_and_extremes_stop_nothing();
  test_a_huge_pileup();
  test_a_pick_in_a_huge_pileup();
  test_a_set_frequency_in_a_huge_pileup();
}
