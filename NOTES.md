# Notes

## Open questions

SPEC.md is silent on these. Each says what the service does until the owner decides.

- **How soon does knowledge lapse?** A section lapses 180 days after it was last used or assessed, and a train type after 365. It's still current on that last day.
- **Whose day is "that day"?** The railway's, in the zone that TIME_ZONE names. A train that crosses midnight needs the knowledge on both days.
- **What counts as duty minutes?** The whole trip: travel from the station where the driver waits, the handover, the drive, and travel back. So nobody is stranded with their minutes spent. Waiting for a call is free, but the trip has to end within the duty.
- **What is "in time"?** On the platform 5 minutes before the train departs.
- **How short is a short relay?** At most 4 drivers, with one leg each. Nobody rides along to drive again later.
- **What about the train's own driver?** They're considered like any other, if a controller gives them a duty at the station where the diversion begins.

## Rules that must always hold

1. Every section of a covered train has exactly one driver.
2. Nobody is given a section or a train that they don't know on that day.
3. Drivers only change where the train stops, and the relieving driver can get there in time.
4. Nobody is given more than the duty minutes that they have left, even if controllers book at the same time.
5. Nobody is booked for two trains at once.
6. A train isn't left uncovered if a short relay could drive it. If none could, the controller is told which sections are the trouble.
7. Only training staff say what a driver knows, and lapsed knowledge only comes back by a new assessment.
