#ifndef PASS_EXPIRY_H
#define PASS_EXPIRY_H

#include <stdbool.h>
#include <time.h>

// Returns whether the app should hide a pass, given the day number of its last flight.
// Sets *flight to the start of that flight's day, in UTC.
bool pass_has_expired(int last_flight_day, time_t now, time_t *flight);

#endif
