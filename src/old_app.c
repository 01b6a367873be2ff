// The C side of old_app.stet.
// files: legacy
// cc: -Ilegacy legacy/pass_expiry.c
#include "pass_expiry.h"
#include "stet.h"

enum { MICROS_PER_SECOND = 1000000 };

static Guess old_app_guess(uint16_t last_flight_day, Moment now) {
  time_t flight;
  bool is_hidden = pass_has_expired(last_flight_day, now / MICROS_PER_SECOND, &flight);
  return (Guess){.flight = flight * MICROS_PER_SECOND, .is_hidden = is_hidden};
}
