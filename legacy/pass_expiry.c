// The app's older guess. Its mistakes are kept on purpose, since the sweep exists to find them.
#define _DEFAULT_SOURCE  // for timegm
#include "pass_expiry.h"

enum { SECONDS_PER_DAY = 24 * 60 * 60, DAYS_KEPT = 2 };

bool pass_has_expired(int last_flight_day, time_t now, time_t *flight) {
  struct tm today;
  gmtime_r(&now, &today);

  // The barcode has no year, so use this one. timegm carries January's extra days forward.
  struct tm date = {.tm_year = today.tm_year, .tm_mon = 0, .tm_mday = last_flight_day};
  *flight = timegm(&date);
  return now >= *flight + (1 + DAYS_KEPT) * SECONDS_PER_DAY;
}
