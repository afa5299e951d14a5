# Reviews

## 2027-01-07, of 445ef03

One bug was found. It's rare, and errs on the safe side.

**Tried,** on the running server unless it says otherwise:

- Every route with no token, a bad one and each role. Odd names, numbers, dates and times, paging, and repeats under an `Idempotency-Key`.
- 201 random sequences of up to 60 steps that mix submitting, retiming, covering, withdrawing, periods, travel times and ended duties. After each step, the plans were checked for lapsed knowledge, overlaps, minutes, finished sections and the `uncovered_diversions` that were listed. None broke a rule or got a 500. Time was passed by moving the saved times earlier, which the database refused in 55 sequences, so those ended early.
- 20 callers at once who submit trains and change periods and travel times, among 500 drivers with 180,000 duties on record, and then a restart. Nobody was left booked on lapsed knowledge, and what was saved read back the same.
- Periods that change over several weeks, in a test with the simulated clock.

### Bug: a late report doesn't renew knowledge if the period was made longer twice

All dates are in 2027, and Ann knows the train type throughout.

1. On 1 June, B–C is set to 30 days, and Ann is assessed on it that day.
2. On 10 July, it's set to 60.
3. On 1 August, it's set to 365.
4. Then a trainer reports that Ann drove B–C on 25 June, which gets a 204.

**Right answer:** her B–C is current until 24 June 2028. NOTES.md says that knowledge gets the section's period again from "a late report of a drive that would have kept it current, under the period that it kept, until the day that the period was made longer". That drive kept her current until 25 July under the 30 days, which is past step 2, and until 24 August under the 60, which is past step 3. So there was no day on which she had lapsed. The program gives this answer if the same report comes before step 2 or before step 3. Without step 3, the late report makes her current until 24 August.

**What it did:** `is_current` is false, and `current_until` is 25 July 2027. A train over B–C on 1 August, with Ann on duty, is `uncovered` as `route_not_known`, and her drive of that day gets a 409. So making the period longer cost her the knowledge.

### For the owner to decide

Each of these was seen, and is as NOTES.md or README.md says, but could hurt a user. The first three leave a train `covered` whose driver can't be there.

1. **A late driver keeps the legs of their next duty.** Ann's first duty ends at 11:00, and her next begins then, both at A. Her train is retimed to reach B at 10:58, which is 20 minutes from A. The reply lists the first duty in `overrun_duties`, but her 11:05 train from A stays `covered`, and isn't listed.
2. **Two duties can be too far apart.** Ann is back at A at 10:50, and her next duty begins at D at 11:00. She's booked for 11:05 from D, though A to D is recorded as 180 minutes.
3. **A longer way there gives no warning once the driver has set off.** Ann left A for B 2 minutes ago, for a train that leaves in 23. A–B goes from 20 minutes to 120, and both lists in the reply are empty.
4. **A mistyped period can't be undone.** Setting 30 and at once 300 leaves a driver who last used the section 40 days ago lapsed, and off their train. The reply doesn't say who lapsed. Sending their assessment again gets a 204 and changes nothing, but one that's dated a day later, 39 days ago, brings the knowledge back.
5. **Nor can a mistyped travel time.** Setting a driver's way back to 2000, and at once to 20 again, leaves them none of the 300 minutes of their duty. The controller has to end it and add another.
6. **A shorter period can discard a drive that has just happened.** Ann was assessed 100 days ago, and drove a diversion today. If the section is set to 90 before that's completed, completing gets a 200 and leaves her lapsed, with no warning.
7. **A train that loses its driver between stops is never covered again.** A retime put its next stop beyond Ann's minutes. Covering again didn't book Bo for the rest, though he was waiting at that stop and knew the way, and completing got a 409. The controller has to cancel it and submit the rest.

## 2027-01-08, of 0bfa9f6

Three bugs were found, all of them rare. Only the first is on the unsafe side. The code is the same as in the review above, so its bug and its gaps still stand.

**Tried,** on the running server:

- About 600 random sequences of 70 or 100 steps, with routes that double back, sections that take no time, drivers with two duties, and retimes that move any run of times either way. Each train that was left `uncovered` was compared with a search of every relay, and each leg lost to a retime with rule 12. Refusals, ways back, finished sections and the lists in each reply were checked too. None broke a rule or got a 500. Time was passed by moving the saved times earlier.
- 8 callers at once for 24 minutes on the real clock, across midnight, and busiest as each minute turned. None of their 14,000 requests got a 500, and nobody was left booked on lapsed knowledge.
- Two copies on one database, with one of them killed 15 times and the connections cut as often. With retries under an `Idempotency-Key`, each of 200 trains was saved once, at its last times.
- Two years of history, with 230,000 diversions and 790,000 duties. No request took over 0.4 s, even for a route of 100 sections.
- README.md's example, and in Europe/Paris a train across the change to summer time, and one at the end of 9999.

Each bug was also seen on the real clock. Unless it says otherwise, travel takes 20 minutes between any two stations, and each driver knows the train and is on duty from 08:00 to 20:00 with 400 minutes.

### Bug 1: a train stays `covered` though it now leaves before its driver can get there

Cy waits at D, which is 60 minutes from C. He's booked for a train that leaves C at 11:00 and reaches D at 11:20, and he sets off at 09:55. Then, at 10:00:

1. C–D is set to 6 minutes by mistake.
2. The train's arrival at D is put off to 11:21.
3. C–D is set to 60 again.
4. The train is brought forward, to leave C at 10:30 and reach D at 10:50.

**Right answer:** he loses the leg, and the train is in `uncovered_diversions`. NOTES.md says that the way there "takes as long as their trip allowed for it, or the recorded time if that's now less". Both are 60 minutes, so he reaches C at 10:55, and rule 11 says that nobody keeps a section that they can't reach. The program gives this answer without step 2, which changes neither when he set off nor when the train leaves.

**What it did:** the train is `covered` by Cy, and both lists are empty. It leaves 25 minutes before he arrives.

### Bug 2: a driver who has set off loses his whole leg, though he could keep part of it at no cost

A train leaves A at 10:00, stops at B from 10:20 to 10:25, at C from 10:40 to 10:45 and at D from 11:00 to 11:05, and reaches E at 11:20. B to E takes 90 minutes, and A to D has no travel time.

1. Ann waits at C and knows A–B. Bo waits at E and knows B–C and C–D. Cy waits at D and knows D–E. Each is booked for what they know, and Bo sets off at 08:50.
2. Ann is assessed on B–C. Di, who waits at A and knows C–D and D–E, is given a duty.
3. At 09:00, Cy's duty is ended, and the train is covered again.

**Right answer:** Ann from A to B, Bo from B to C, and Di from C to E. NOTES.md says, "If plans are as good, a leg ends as near as it can to where it did." Ann's trip takes 65 minutes whether she drives to B or to C, and Bo's stays as it is, so no plan has fewer drivers or minutes. The program gives this answer if the train reaches C at 10:41.

**What it did:** Ann from A to C, and Di from C to E. Bo is no longer in `legs`, and spends 150 minutes on a trip in which he drives nothing.

### Bug 3: `route_not_known` is given for a section that a driver on duty knows

A train leaves A at 10:00, stops at B from 10:20 to 10:35, and reaches C at 10:55. Ann knows both sections, and has two duties at B. The first ends at 10:20, and the second runs from then until 14:00, with only 20 minutes. She's booked from A to B, and Bo, who waits at B, from B to C. At 10:10, Bo's knowledge of B–C is withdrawn, or his duty is ended, and the train is covered again.

**Right answer:** B–C is `not_enough_duty`. README.md says that `route_not_known` means "Nobody on duty knows the section that day", and Ann is on duty throughout. The program gives this answer before the train leaves A, and again at 10:21.

**What it did:** B–C is `route_not_known`. So the controller is told that nobody knows the line, when more minutes for Ann would cover the train.

### For the owner to decide

Each of these was seen, and could hurt a user. All but the second are as NOTES.md or README.md says, and neither mentions that one.

1. **A longer way back is ignored from the minute that the driver is due back.** Ann is due back at 10:50. During that minute, her way goes from 20 minutes to 90. Both lists are empty, and her 11:00 train stays `covered`, though she can't be back before 12:00. A delay may well be noticed only when she doesn't turn up.
2. **Changing TIME_ZONE doesn't check the plans again.** A train was booked under UTC to arrive at 23:30 on its driver's last day. After a restart in Europe/Paris, that's the day after her `current_until`, but the train stays `covered`, even when it's covered again.
3. **A mistyped retime can't be undone.** At 10:10, with Ann driving from A to B, the arrival at B is typed as 20:20 for 10:20, and so on, and is at once corrected. She has lost her whole leg, and covering again names both its sections as `cannot_reach_in_time`, though she's at the controls and the times are as they were.
4. **One minute can cost a train the driver who waits at its platform.** Ann waits at A for a 10:00 train, so she counts as setting off at 09:55. During that minute, it's brought forward to 09:59, and then put back. She has turned back, and covering again gives `cannot_reach_in_time`.
5. **An overrun shows only in the reply to the change that caused it.** Ann can't be back before 12:15, but her minutes run out at 11:35. The diversion shows `covered`, with a `back_at` of 11:35, and nothing there or in `GET /duties` says that she'll be later.
6. **Canceling on the way erases who drove.** Ann has driven from A to C, of a leg to D, when the diversion is canceled. Its `legs` are then empty. Her drive has to be reported by hand to renew her knowledge, but no route shows that she made it.
