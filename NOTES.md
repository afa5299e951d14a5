# Notes

There are no open questions.

## Rules that must always hold

1. Every section of a covered train has exactly one driver.
2. Whatever changes, nobody is given or keeps an unfinished section unless they know it and its train on its day, and the train finishes it within their duty and their minutes.
3. Drivers only change where the train stops. Between stops, a train only gets back the driver that it left with.
4. Nobody is given or keeps a leg that they can't reach in time. For a driver who is on their way, that goes by the travel time that's now on record.
5. Nobody is given more than the duty minutes that they have left, even if controllers book at the same time.
6. Nobody is booked for two trains at once, or has to set off before the recorded times let them be back from an earlier trip, on that duty or on an overrun one that wasn't ended.
7. A train isn't left uncovered if a short relay could drive it, or its drivers who have set off could with up to four others. Otherwise the controller is told which sections are the trouble.
8. A section that the train has finished, up to its last stop, never loses its driver or is named as uncovered because a duty ended, knowledge was withdrawn or a period was shortened. Moving a leg's end never changes who drove a section.
9. A driver who can still drive their leg of a retimed train keeps it.
10. A retime that's refused, or that changes no time, changes nothing.
11. Only training staff say what a driver knows, and lapsed knowledge only comes back by a new assessment.
12. The `current_until` that a trainer is shown is the last day for which that driver can be booked on that section.
13. Setting a section's period changes no `last_used_on`, and nothing about anyone's knowledge of another section or of a train type.

## Other rules

### Knowledge

- Knowledge of a section lasts for that section's period from when it was last used or assessed, and of a train type for 365 days. It's still current on that last day. A train that crosses midnight needs it on both days.
- A period is 180 days until a trainer sets it, and putting the section again leaves it as it is. It shows as the section's `lapse_days`.
- An assessment or a use can't be dated in the future, and an earlier one is accepted but moves no last use. To correct a date, withdraw the knowledge and record it again.
- A reported drive is refused whole if any of it isn't recorded as known, or had lapsed by that day. Rule 11 goes by that day too, so a late report can renew what shows as lapsed.
- A diversion can be completed once it's covered and due to have arrived. Legs of a canceled one have to be reported as ordinary driving.
- A new period applies at once, even to an earlier drive that's reported or completed afterward. So a drive on a day that's now beyond the period renews nothing of that section.
- Knowledge that has lapsed when the period is made longer keeps the period that it lapsed under, or any shorter one since. It gets the section's period again from an assessment that's dated after its last use.
- However often the period has been made longer since a drive, a late report of it gives the `current_until` that a prompt one would have.

### The network

- Knowledge of a section holds in both directions, and so does a travel time. Travel times aren't chained: each pair of stations needs its own.
- A section's ends can't be changed, and stations, sections, train types and drivers can't be deleted.

### Booking

- A trip is the way from the station where the driver waits, the handover, the drive and the way back. It has to end within the duty. Waiting for a call is free.
- A relay's drivers have one leg each, even if they have two duties, and nobody rides along to drive again later.
- The train's own driver is considered like any other, if a controller gives them a duty at the station where the diversion begins.
- A plan is booked as it's submitted, so trains are served in the order that they come. If a new diversion can't be covered in full, nobody is booked for any of it.
- A new diversion can't depart in the past, or overlap another of that train's. To change its route or its stops, cancel it and submit what's left of it.

### Losing a leg

- A section is finished once the train is due to have reached its end.
- Withdrawing knowledge releases a leg only if an unfinished section of it needs that knowledge. A shorter period does so only if the train is due to finish that section after the knowledge has lapsed.
- Ending a duty takes effect at the next whole minute, and releases its legs that aren't over. A trip that's under way ends then too. To move a driver or change their minutes, end the duty and add another.
- A driver who hasn't set off loses the whole leg, and gets their time and minutes back, as they do after a cancel. They also lose it if their way there or back is removed, or grows beyond what the trip allows.
- What a driver who has set off keeps shows as a leg that ends at an earlier stop, and completing the diversion renews it. With nothing left, they're no longer in `legs`.
- Even if their leg is cut short or canceled, they stay with the train to their furthest stop, which is the furthest that they've been booked to, and go back from there. So their `sets_off_at`, `back_at` and minutes stay.
- Nobody is booked for a released section until a controller covers the train again, even if the change is put right.

### The way there

- A driver who has set off is on their way until the time that their trip allows for the way there is up, or the train has left. Nobody knows how far they've got, so until then the recorded time counts in full from `sets_off_at`. The trip then allows that much, and what it allows never shrinks.
- Once they're no longer on their way, it took as long as the trip allowed, or the recorded time if that's now less. A driver whose train has left with them was in time.
- A driver who is no longer in time turns back on reaching the stop, even if their leg was already lost or canceled. That leg never grows back and later retimes leave its trip alone, but they can be booked afresh for when they're back.
- A longer way there still counts for a driver who is to turn back, going by when the train was then due to leave. A shorter one doesn't get them to the stop sooner.
- A removed way there is endless, so the leg is lost and the duty overrun. If it's recorded again, the driver counts as reaching the stop no sooner than the train was due to leave.

### The way back, and overruns

- From when a driver sets off until their `back_at`, or until their duty is ended, a way back that takes longer than the trip allows moves `back_at` later, and the extra minutes count. A removed way is endless.
- The driver then loses the later legs of that duty that need that way themselves, then those that the trip overlaps, and then the latest first until the minutes fit.
- If the trip still passes the duty's minutes or its end, it's counted up to whichever comes first. The duty is listed in `overrun_duties` each time that the way is set to more than what's counted, or a retime works the trip out afresh and finds it too long.
- A driver whose duty is overrun is out until the way back that's now on record would get them back. So a shorter way frees them sooner, though their `back_at` and minutes stay. On their later duties, they lose each leg that they've yet to set off for and would have to before then.
- A longer way back still counts for them until the latest time that they've been expected back, even after the duty's hours. A retime that works their trip out afresh works that time out afresh too. Ending the overrun duty frees them at any time.

### Covering again

- It first gives the stretch that the train is on, from one stop to the next, back to the driver that it left with, whether or not the rest can be covered. They have to be still with it on the same trip, know all of the stretch, and reach its end within their duty and their minutes. It's too late once the train is due at that stop, and a departure that's put off no longer counts as having left.
- It then fills only the gaps, each with its own relay. If that fails, it also moves the legs of drivers who haven't set off, but only if the whole train is then covered. For that it tries the gaps from first to last, then from last to first, and then all together as one relay.
- If that fails too, it also moves the ends of the legs whose drivers have set off, with one relay of other drivers for the rest, but only if the whole train is then covered. Between plans that are as good, it prefers to end a leg near where it did, but that isn't promised.
- Such a leg keeps its driver, first station and `sets_off_at`. It can shrink to nothing, or grow back from nothing, but drivers only change at stops that the train isn't yet due to have left. Its driver gets no second leg from that search, on any duty.
- A leg only grows while its driver is still to join the train or is with it, and their duty hasn't been ended. No other train loses a driver for it. Beyond their furthest stop, `back_at` and the minutes are worked out afresh, and may be less. Otherwise they stay, even if the duty is overrun.
- If the train still isn't covered, the sections named are those without a driver that are still the trouble with the legs moved. If there are none, they're those that stopped the search before.

### Retiming

- A time that has passed can be put off. Everything then goes by the new times, including which sections are finished.
- A retime is refused if the diversion is completed or canceled, or would overlap another of that train's.
- It's a 409 `driver_has_left` if it puts off a furthest stop that its driver had reached, and their duty is over or they've set off on another trip, even for this train. An ended duty's trip stays as it is, so that only stands in the way if a section that they kept is put off.
- Legs are judged from first to last. A driver who hasn't set off has their trip worked out afresh if any time within their leg changes. They keep the leg if they could be booked for it now, and otherwise lose all of it. Until its turn such a leg takes none of their time or minutes, and no other leg gives way to it.
- A driver who has set off keeps their `sets_off_at`, so waiting counts. If the arrival at their furthest stop changes, either way, `back_at` and the minutes are worked out afresh from it, and their later legs give way as for a longer way back.
- They only get off early if the trip doesn't fit their duty even without those legs, and never at a stop that the train has left. The next stop may be the one where the train stands, and if it's their first, they turn back.
- Where they get off or turn back becomes their furthest stop, and they lose the leg beyond it. They start back when they reach it, or in the minute that the clock shows if that's later. A trip takes at least a minute.
