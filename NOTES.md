# Notes

There are no open questions.

## Rules that must always hold

1. Every section of a covered train has exactly one driver.
2. Whatever changes, nobody is given or keeps an unfinished section unless they know it and its train on its day, and the train finishes it within their duty.
3. Drivers only change where the train stops. Between stops, a train only gets back the driver that it left with.
4. Nobody is given or keeps a leg that they can't reach in time. For a driver who is on their way, that goes by the travel time that's now on record.
5. Nobody is given more than the duty minutes that they have left, even if controllers book at the same time.
6. Nobody is booked for two trains at once, or has to set off before the recorded times let them be back from an earlier trip, on that duty or on an overrun one that wasn't ended.
7. A train isn't left uncovered if a short relay could drive it, or its drivers who have set off could with up to four others. Otherwise the controller is told which sections are the trouble.
8. A section that the train has finished, up to its last stop, never loses its driver or is named as uncovered because a duty ended, knowledge was withdrawn or a period was shortened. Moving a leg's end never changes who drove a section.
9. A driver who can still drive their leg of a retimed train keeps it.
10. A retime that's refused, or that changes no time, changes nothing.
11. Only training staff say what a driver knows, and lapsed knowledge only comes back by a new assessment.
12. The `current_until` that a trainer is shown is the last day for which that driver can be booked on that section.
13. Setting a section's period changes no `last_used_on`, and nothing about anyone's knowledge of another section or of a train type.

## Other rules

- Knowledge of a section lasts for that section's period from when it was last used or assessed, and of a train type for 365 days. It's still current on that last day.
- Days are the railway's, in the zone that TIME_ZONE names. A train that crosses midnight needs the knowledge on both days.
- Duty minutes count the whole trip: travel from the station where the driver waits, the handover, the drive, and travel back. Waiting for a call is free, but the trip has to end within the duty.
- A duty's station is taken on trust, even if the travel times leave no time to get there from the driver's last duty.
- A driver is in time if they're on the platform 5 minutes before the train departs.
- A short relay has at most 4 drivers, with one leg each even if they have two duties, and nobody rides along to drive again later. That limit is for each search, so covering again can exceed it.
- The train's own driver is considered like any other, if a controller gives them a duty at the station where the diversion begins.
- The plan has the fewest drivers, and then the fewest duty minutes. It's booked as it's submitted, so trains are served in the order that they come.
- If a new diversion can't be covered in full, nobody is booked for any of it. It stays `uncovered` until a controller covers or cancels it.
- A new diversion can't depart in the past, and its first and last stations are stops. To change its route or its stops, cancel it and submit what's left of it.
- Knowledge of a section holds in both directions, and so does a travel time. Travel times aren't chained: each pair of stations needs its own.
- A section's ends can't be changed, and stations, sections, train types and drivers can't be deleted.
- An assessment or a use can't be dated in the future, and never moves a last use earlier. To correct a date, withdraw the knowledge and record it again.
- A reported drive is refused whole if any of it isn't recorded as known, or had lapsed by that day. Rule 11 goes by that day too, so a late report can renew what shows as lapsed.
- A drive from before an assessment is accepted, since only the last use is kept.
- A diversion renews knowledge only when it's completed, which it can be once it's covered and due to have arrived. Legs of a canceled one have to be reported as ordinary driving.
- Canceling a diversion or releasing a leg gives a driver their time and minutes back only if they haven't set off.
- A section is finished once the train is due to have reached its end.
- Withdrawing knowledge releases a leg only if an unfinished section of it needs that knowledge.
- A driver who has set off stays with the train until it's due at the furthest stop that they've been booked to, and goes back from there, even if the leg is cut short or canceled. So their `sets_off_at`, `back_at` and duty minutes stay, unless their duty was ended, the train is retimed or their way there or back gets longer. A trip that was cut short before that stop was recorded goes by its leg as it stands.
- A longer or removed travel time releases each leg that needs it and whose driver hasn't set off.
- A driver who has set off is on their way until the time that their trip allows for the way there is up, or the train has left. Until then, the recorded time counts in full from `sets_off_at`, and the trip allows that much if it's longer. If they're no longer in time, they lose the leg and turn back, as after a retime. That holds even if the leg was already lost or canceled.
- A removed way there is endless, so the leg is lost and the duty overrun. If it's recorded again, the driver counts as reaching the stop no sooner than the train was due to leave.
- For a driver who has turned back, a longer way there counts in the same way, going by when the train was then due to leave. A shorter one gives nothing back.
- From when a driver sets off until their `back_at`, or until their duty is ended, a way back that takes longer than the trip allows moves `back_at` later, and the extra minutes count. A removed way is endless, and a shorter one gives nothing back.
- The driver then loses the later legs of that duty that need that way themselves, then those that the trip overlaps, and then the latest first until the minutes fit.
- If the trip still passes the duty's minutes or its end, it's counted up to whichever comes first. The duty is listed in `overrun_duties` each time that the way is set to more than what's counted.
- A driver whose duty is overrun is out until the way back that's now on record would get them back, or with none until they get off the train. So a shorter way frees them sooner, though their `back_at` and minutes stay, and so does the time that a driver who has turned back takes to reach the stop. On their later duties they lose each leg that they've yet to set off for and would have to before then, and booking one is `already_booked`.
- A longer way back still counts for them until the latest time that they've been expected back, even after the duty's hours. A retime that works their trip out afresh works that time out afresh too. Ending the overrun duty frees them at any time.
- Ending a duty takes effect at the next whole minute, and releases its legs that aren't over. A trip that's under way ends then too. To move a driver or change their minutes, end the duty and add another.
- Covering a diversion again first gives the stretch that the train is on, from one stop to the next, back to the driver that it left with, whether or not the rest can be covered. They have to be still with it on the same trip, know all of the stretch, and reach its end within their duty and their minutes. It's too late once the train is due at that stop, and a departure that's put off no longer counts as having left. A stretch that was lost before this was recorded isn't given back.
- It then fills only its gaps, each with up to 4 drivers. If that fails, it also moves the legs of drivers who haven't set off, but only if the whole train is then covered. For that it tries the gaps from first to last, then from last to first, and then all together, with up to 4 drivers among them.
- If that fails too, it also moves the ends of the legs whose drivers have set off, with up to 4 other drivers for the rest, but only if the whole train is then covered. The plan has the fewest other drivers, and then the fewest duty minutes. Between plans that are as good, it prefers to end each leg near where it did, but that isn't promised, and a driver may lose the whole leg.
- Such a leg keeps its driver, first station and `sets_off_at`. It can shrink to nothing, or grow back from nothing, but drivers only change at stops that the train isn't yet due to have left. Its driver gets no second leg from that search, on any duty.
- A leg only grows while its driver is still to join the train or is with it, and their duty hasn't been ended. No other train loses a driver for it. Beyond their furthest stop, `back_at` and the minutes are worked out afresh, and may be less. Otherwise they stay, even if the duty is overrun, but the train has to reach the leg's end within their duty and their minutes.
- If moving legs or their ends doesn't cover the train either, the sections named are those without a driver that are still the trouble with them moved. If there are none, they're those that stopped the search before.

### A section's period

- It's 180 days until a trainer sets it, to between 30 and 730. Putting the section again leaves it as it is. It can outlast a driver's knowledge of the train type, which a booking still needs too.
- A new period applies at once, even to an earlier drive that's reported or completed afterward. So a drive on a day that's now beyond the period renews nothing of that section.
- A shorter period releases a leg only if the train has yet to finish that section, and is due to on a day when the driver's knowledge has now lapsed. The leg is then lost or cut short from there, as if the knowledge were withdrawn. A longer one books nobody until a controller covers the train again.
- Knowledge that has lapsed when the period is made longer keeps the period that it lapsed under, and so its `current_until`. A period that's shorter still does apply to it.
- It gets the section's period again from an assessment that's dated after its last use.
- However often the period has been made longer since a drive, a late report of it gives the `current_until` that a prompt one would have. So the knowledge gets each longer period until one that it had still lapsed before. Knowledge that had missed several before each was recorded has to reach the last of them under its shortest period.

### Retiming

- A retime keeps the sections, stations and stops. No time can be changed to one in the past, but one that has passed can be put off. Everything then goes by the new times, including which sections are finished.
- It's refused if the diversion is completed or canceled, whatever the times, or would overlap another of that train's.
- It's also refused if it puts off a furthest stop that its driver had reached, and their duty is over or they've set off on another trip, even for this train. An ended duty's trip stays as it is, so that only stands in the way if a section that they kept is put off.
- Legs are judged from first to last. Lost sections are `driver_released`, and nobody is booked for them until a controller covers the train again.
- A driver who hasn't set off has their trip worked out afresh if any time within their leg changes. They keep the leg if they could be booked for it now, and otherwise lose all of it. Until its turn such a leg takes none of their time or minutes, and no other leg gives way to it.
- A driver who has set off keeps their `sets_off_at`. If the arrival at their furthest stop changes, either way, `back_at` and the minutes are worked out afresh from it.
- If that trip doesn't fit their duty, even without its later legs, they get off at the last stop, after their first and not yet left, from which they can be back within their minutes and their duty. If none will do, they get off at the next stop, which may be the one where the train stands.
- If that next stop is their first, or the train now leaves it too early for them, they turn back without boarding. That leg never grows back and later retimes leave its trip alone, but they can be booked afresh for when they're back.
- Once they're no longer on their way, their way there took as long as their trip allowed for it, or the recorded time if that's now less. What the trip allows never shrinks, and a driver whose train has left with them was in time.
- Where they get off or turn back becomes their furthest stop, and they lose the leg beyond it. They start back when they reach it, or in the minute that the clock shows if that's later, and a longer way back counts from then. A trip takes at least a minute.
- Their later legs then give way, and a trip that's still too long is overrun, both as for a longer way back. The duty is listed by each retime that works its trip out afresh and finds it too long.
- They keep their leg up to the last stop before the first unfinished section that they don't know on its new day, or that the train doesn't finish within their duty and their minutes.
