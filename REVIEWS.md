# Reviews

## 2027-01-07, of 445ef03

One bug was found. It's rare, and errs on the safe side.

**Tried,** on the running server unless it says otherwise:

- Every route with no token, a bad one and each role. Odd names, numbers, dates and times, paging, and repeats under an `Idempotency-Key`.
- 201 random sequences of up to 60 steps that mix submitting, retiming, covering, withdrawing, periods, travel times and ended duties. After each step, the plans were checked for lapsed knowledge, overlaps, minutes, finished sections and the `uncovered_diversions` that were listed. None broke a rule or got a 500. Time was passed by moving the saved times earlier, which the database refused in 55 sequences, so those ended early.
- 20 callers at once who submit trains and change periods and travel times, among 500 drivers with 180,000 duties on record, and then a restart. Nobody was left booked on lapsed knowledge, and what was saved read back the same.
- Periods that change over several weeks, in a test with the simulated clock.

### Bug: a late report doesn't renew knowledge if the period was made longer twice

All dates are in 2027, and Ann knows the train type throughout.

1. On 1 June, B–C is set to 30 days, and Ann is assessed on it that day.
2. On 10 July, it's set to 60.
3. On 1 August, it's set to 365.
4. Then a trainer reports that Ann drove B–C on 25 June, which gets a 204.

**Right answer:** her B–C is current until 24 June 2028. NOTES.md says that knowledge gets the section's period again from "a late report of a drive that would have kept it current, under the period that it kept, until the day that the period was made longer". That drive kept her current until 25 July under the 30 days, which is past step 2, and until 24 August under the 60, which is past step 3. So there was no day on which she had lapsed. The program gives this answer if the same report comes before step 2 or before step 3. Without step 3, the late report makes her current until 24 August.

**What it did:** `is_current` is false, and `current_until` is 25 July 2027. A train over B–C on 1 August, with Ann on duty, is `uncovered` as `route_not_known`, and her drive of that day gets a 409. So making the period longer cost her the knowledge.

### For the owner to decide

Each of these was seen, and is as NOTES.md or README.md says, but could hurt a user. The first three leave a train `covered` whose driver can't be there.

1. **A late driver keeps the legs of their next duty.** Ann's first duty ends at 11:00, and her next begins then, both at A. Her train is retimed to reach B at 10:58, which is 20 minutes from A. The reply lists the first duty in `overrun_duties`, but her 11:05 train from A stays `covered`, and isn't listed.
2. **Two duties can be too far apart.** Ann is back at A at 10:50, and her next duty begins at D at 11:00. She's booked for 11:05 from D, though A to D is recorded as 180 minutes.
3. **A longer way there gives no warning once the driver has set off.** Ann left A for B 2 minutes ago, for a train that leaves in 23. A–B goes from 20 minutes to 120, and both lists in the reply are empty.
4. **A mistyped period can't be undone.** Setting 30 and at once 300 leaves a driver who last used the section 40 days ago lapsed, and off their train. The reply doesn't say who lapsed. Sending their assessment again gets a 204 and changes nothing, but one that's dated a day later, 39 days ago, brings the knowledge back.
5. **Nor can a mistyped travel time.** Setting a driver's way back to 2000, and at once to 20 again, leaves them none of the 300 minutes of their duty. The controller has to end it and add another.
6. **A shorter period can discard a drive that has just happened.** Ann was assessed 100 days ago, and drove a diversion today. If the section is set to 90 before that's completed, completing gets a 200 and leaves her lapsed, with no warning.
7. **A train that loses its driver between stops is never covered again.** A retime put its next stop beyond Ann's minutes. Covering again didn't book Bo for the rest, though he was waiting at that stop and knew the way, and completing got a 409. The controller has to cancel it and submit the rest.
