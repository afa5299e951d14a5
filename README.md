# Relief drivers for diversions

An HTTP service on Postgres that finds drivers who know every section of a diverted train's route. Training staff record the sections and train types that each driver knows. A controller submits a diversion with its station times, and the service books one driver or a relay of up to four. Otherwise it names the sections that nobody can cover, and says why. [NOTES.md](NOTES.md) has the rules.

## Running it

Postgres 14 or later has to be installed.

    export ADMIN_TOKEN=$(openssl rand -hex 16)
    stet run        # serves http://127.0.0.1:8080, on a development database
    stet release    # or builds it into out/, to run on the Postgres that DATABASE_URL names

Set TIME_ZONE to the railway's, such as `Europe/Paris`, or its days are those of UTC. HOST and PORT say where it listens, and HOSTS lists the names that it answers to. Keep its clock within a minute of the database's, or a change that falls due between the two may get a 500.

Then, in a shell with the same ADMIN_TOKEN and GNU `date`:

```sh
call() { curl -s -X "$1" "127.0.0.1:8080$2" -H "Authorization: Bearer $ADMIN_TOKEN" --json "$3"; }
day=$(date -u -d tomorrow +%F)

for station in LIL DOU ARR; do call PUT /stations/$station "{\"name\": \"$station\"}"; done
call PUT /sections/LIL-DOU '{"from_station": "LIL", "to_station": "DOU"}'
call PUT /sections/DOU-ARR '{"from_station": "DOU", "to_station": "ARR"}'
call PUT /train-types/TGV '{"name": "TGV Duplex"}'
call PUT /travel-times/LIL/DOU '{"minutes": 35}'
call PUT /travel-times/DOU/ARR '{"minutes": 25}'

stand_by() {  # a driver, the section that they know, and where they wait
  call PUT /drivers/$1 "{\"name\": \"$1\"}"
  for what in train_type/TGV section/$2; do
    call PUT /drivers/$1/knowledge/$what "{\"assessed_on\": \"$(date -u -d yesterday +%F)\"}"
  done
  call POST /duties "{\"driver\": \"$1\", \"station\": \"$3\", \"minutes\": 240,
    \"starts_at\": \"${day}T06:00:00Z\", \"ends_at\": \"${day}T14:00:00Z\"}"
}

# Ann only knows the way to Douai, so DOU-ARR comes back in "uncovered".
stand_by ANN LIL-DOU LIL
call POST /diversions "{\"train\": \"7214\", \"train_type\": \"TGV\",
  \"origin\": \"LIL\", \"departs_at\": \"${day}T10:00:00Z\", \"calls\": [
    {\"via\": \"LIL-DOU\", \"station\": \"DOU\",
     \"arrives_at\": \"${day}T10:20:00Z\", \"departs_at\": \"${day}T10:24:00Z\"},
    {\"via\": \"DOU-ARR\", \"station\": \"ARR\", \"arrives_at\": \"${day}T10:40:00Z\"}]}"

# Once Bo is on duty, "legs" has Ann handing over to him at Douai.
stand_by BO DOU-ARR ARR
call POST /diversions/1/cover ''
```

## The API

Send a token as `Authorization: Bearer …`. ADMIN_TOKEN is the only token for account 1. To end it, change the setting, since replacing or deleting it gets a 409. An admin may do everything, and all staff may read everything but the accounts. Times are RFC 3339, in whole minutes. Codes are capital letters, digits, `-` and `_`. A list has `items`, and a `next` to pass as `?after=`. A write can be retried safely under an `Idempotency-Key` header.

| Who | Route | Body |
|-|-|-|
| Admin | `POST /accounts` | `name`, and a `role` of `controller`, `trainer` or `admin` |
| | `POST` or `DELETE /accounts/:id/token` | |
| | `PUT /stations/:code`, `PUT /train-types/:code` | `name` |
| | `PUT /sections/:code` | `from_station`, `to_station` |
| Trainer | `PUT /drivers/:driver` | `name` |
| | `PUT /drivers/:driver/knowledge/:subject/:code`, where the subject is `section` or `train_type` | `assessed_on` |
| | `DELETE` the same path, to withdraw it † | |
| | `POST /drivers/:driver/uses`, for ordinary driving | `day`, `train_type`, `sections` |
| | `PUT /sections/:code/lapse`, for how long knowledge of it lasts unused † | `days`, from 30 to 730 |
| Controller | `PUT` or `DELETE /travel-times/:from/:to` † | `minutes` |
| | `POST /duties` | `driver`, `station`, `starts_at`, `ends_at`, and the duty `minutes` that they have left |
| | `POST /duties/:id/end`, to stand a driver down † | |
| | `POST /diversions` | `train`, `train_type`, `origin`, `departs_at`, and 1 to 100 `calls` |
| | `POST /diversions/:id/cover`, `/cancel` or `/complete` | |
| | `PUT /diversions/:id/times`, for a train that's late or early | `departs_at`, and the same `calls` with new times |

`GET` works on `/accounts`, `/stations`, `/sections`, `/train-types`, `/drivers`, `/drivers/:driver/knowledge`, `/travel-times/:from`, `/duties?driver=`, `/diversions?status=`, `/diversions/:id` and `/healthz`.

A call has `via` (the section), `station` and `arrives_at`. The train stops there if it also has `departs_at`, or is the last. A diversion's `status` is `covered`, `uncovered`, `completed` or `canceled`.

† This takes drivers off any legs that depended on it, and replies with the `uncovered_diversions`, which a controller has to cover again. A driver who hasn't set off loses the whole leg, and one who has loses only its end:

- If their duty is ended, they keep it up to the last stop that the train is due to have reached.
- If knowledge is withdrawn, they keep it up to the last stop before the first unfinished section that needs that knowledge.
- A shorter period does the same, where the train would finish that section after their knowledge has lapsed.

The kept part, if any, shows as a leg that ends at that stop, and completing the diversion renews it. Only the rest is `driver_released`.

A section's period is its `lapse_days`, in `GET /sections` and in the reply to setting it. It's 180 until it's set, and a train type's is always 365. A new period applies at once, but **a longer one doesn't bring back knowledge that has already lapsed,** even if a shorter one made it lapse a moment ago. Those drivers need a new assessment, or a late report of a drive that kept them current. However often the period has been made longer since, that gives the `current_until` that reporting it at once would have.

Nobody knows how far a driver who has set off has got, so there's one rule for their way there. **Until the time that their trip allows for it is up, or the train has left, a longer way counts in full from `sets_off_at`,** and the trip then allows that much. A driver who is still in time keeps the leg. One who isn't loses it, and turns back on reaching the stop. A removed way is endless, so the leg is lost and the duty overrun.

A longer or removed way back also keeps a driver who has set off out for longer, which can take them off their later legs. If they can't get back within their duty's minutes or before its end, the reply lists that duty in `overrun_duties`, for a controller to step in.

A driver whose duty is overrun is out until the recorded times let them be back, and a longer way back counts until then. They lose each leg of a later duty that they'd have to set off for sooner, and can't be booked for one. Ending the overrun duty frees them, even after its hours. **With no way back on record, they only count as out until they get off the train,** so they keep later legs that they may not be back for.

If nothing else covers a train, covering again may end the leg of a driver who has set off at an earlier or a later stop, or give back what they had lost. So tell each driver what `legs` then shows. One who is left with nothing is no longer shown, but still rides to their furthest stop.

Retiming replies with the diversion, the `uncovered_diversions` that lost a driver, and any `overrun_duties`. A driver who hasn't set off gets new times, or loses the leg if they couldn't be booked for it now. One who has set off waits, which counts, and their later legs give way. If their duty can't stretch to it, they get off early or turn back. They also turn back if the train now leaves too early for them. So tell each driver what `legs` then shows, and cover the listed trains again. A time that has passed can be put off, but it's a 409 `driver_has_left` if that would put back on the train a driver whose duty is over, or who has set off again.

If a driver loses a train between stops, as by a mistyped retime, put that right and cover it again before it's due at the next. They get that stretch back if they're still with the train, know it and have the duty for it, and their leg can then go on as any other. Nobody else can take over between stops, so a train that's due to have left a stop with no driver for that stretch stays `uncovered`. If it's still there, retime it and cover it again. Otherwise cancel the diversion, and submit the rest of it from the next stop. A driver who has set off stays booked after a cancel. To use them for the rest, end their duty and add another at the stop where they'll take the train.

Each section in `uncovered` has a reason, which is that of the driver who came nearest:

| Reason | Meaning |
|-|-|
| `route_not_known` | Nobody on duty knows the section that day |
| `train_not_known` | Those who do don't know the train |
| `no_stop_for_handover` | Those who know both don't know all the way between the nearest stops |
| `no_travel_time` | No travel time is recorded for their way there, or back |
| `cannot_reach_in_time` | They would have to set off in the past, or before their duty |
| `already_booked` | They have another trip then, which may be for this train, or are still out on an overrun duty |
| `not_enough_duty` | They lack the minutes, or wouldn't be back when their duty ends |
| `no_relay` | Each section has a possible driver, but no relay of up to four gets this far |
| `driver_released` | Its driver was taken off it, and nobody has looked for another yet |

## What's proved, and what isn't

The proofs cover the decisions below, each made from the facts that it's given. Looking up those facts, choosing which trips a change applies to, and saving and showing the answer aren't proved. The database checks some of that, and the rest is only tested.

**Proved of each search for drivers** ([planner.stet](src/planning/planner.stet) has the claims, and [promises.stet](src/planning/promises.stet) their terms):

- In a plan, every section has exactly one driver, whose knowledge of it and of the train is current that day.
- At most four drivers are called out, besides those who have already set off. Nobody is called out twice, and no duty has two legs.
- Each leg begins and ends at a stop, and a driver who is called out can be there from their duty's station 5 minutes before the train leaves, without setting off before they're back from an overrun duty. Working out when they're back is only tested.
- The leg of a driver who has set off only goes on from a stop that the train hasn't left. Their trip stays as it is if the leg ends by their furthest stop, and the trip lasts until then. Otherwise it allows for the way back from the new end.
- Each driver's trip, or what's added to it, fits within their duty and its remaining minutes, and overlaps no other on that duty.
- If any relay meets these rules, there's a plan. No relay calls out fewer drivers, or as many and takes fewer minutes.
- If there's no plan, at least one section is named, and no such relay gets the train through a named section. Those with a reason other than `no_relay` are exactly those that nobody could drive.

A new diversion takes one search. So does each retimed leg whose driver hasn't set off, with only their duty to choose from. Covering again can take several, so the train may end up with more than four drivers, or with one driver twice. How those searches are combined, and which sections are then named, is only tested. So is that a search ends in time and without a panic.

**Proved when a driver who has set off will be back later,** because of a longer way back or a retime ([way_back.stet](src/way_back.stet)):

- Their whole way back is counted. If that doesn't fit, the duty is overrun, and the trip is counted up to the duty's minutes or its end, whichever comes first.
- On that duty, they keep no later trip that begins before they can be back, or that they lack the minutes for. What they lose on later duties is outside this proof.
- Unless the duty is overrun, they lose only the trips up to the last one that overlaps, and then as few of the latest as it takes.

**Proved when a driver who has set off loses part of a leg,** because their duty is ended, knowledge is withdrawn or a period is shortened ([losses.stet](src/losses.stet)):

- They keep all that the train has finished, up to its last stop.
- They keep the leg up to the last stop before the first unfinished section that the change takes from them, and no further.

**Proved when a train is retimed after its driver has set off** ([ride.stet](src/ride.stet)):

- They turn back if they can't be on the platform 5 minutes before it leaves.
- Otherwise, if it reaches their furthest stop at a new time, they get off at the last stop up to there from which they can be back within their duty and minutes. That's never an earlier stop that the train has left. If none will do, they get off at the next.
- Up to where they get off, they keep the leg as far as the last stop before the first unfinished section that they don't know that day, or that ends beyond their duty or minutes.

When they start back is only tested.

**Proved of when a driver who has set off reaches the platform,** after a retime or a new travel time ([way_there.stet](src/way_there.stet)):

- While they're on their way, they're in time exactly if the recorded time, counted from when they set off, has them there 5 minutes before the train leaves.
- Once the time that their trip allows is up, they're in time if either that or the recorded time has them there. They always are if the train has left.

Keeping what the trip allows, and turning a late driver back after a new travel time, are only tested.

**Proved of a timetable** ([timetable.stet](src/timetable.stet)):

- It's valid exactly when each section joins the stations on either side of it, time never goes backward, and each stop lasts at least a minute.
- The route then has the sections, stops and times that were submitted, with no break.
- A valid timetable can replace a diversion's times exactly when its sections, stations and stops are as before, and no time is changed to one in the past.

A diversion's other refusals are only tested.

**Proved of a drive** ([knowledge.stet](src/knowledge.stet)): it counts exactly when the driver's knowledge is on record and hadn't lapsed by the day of the drive, and it never moves their last use earlier. So one that's reported late can bring back knowledge that shows as lapsed.

**Checked by the database at each commit,** whichever route or program writes ([database.stet](src/database.stet)). No proof sees the SQL, so this is what guards the saved plans, by the rules' numbers in NOTES.md:

| Rule | Check |
|-|-|
| 1 | A covered diversion has a driver for each section, and a section has room for only one |
| 2 | A section is only given to a driver, or retimed with one, if they know it and the train on its day. Knowledge can't be withdrawn, ‡ or a period made too short, ‡ § while its driver keeps an unfinished section that needs it. A last use never moves earlier, and no leg goes beyond its duty |
| 3 | A leg is one unbroken stretch from stop to stop. Once the train has left a stop, what follows is only given to the trip that had it then, and only until the next stop ‡ |
| 4 | A new trip allows for the way there, the handover and the way back, and doesn't set off in the past. ‡ What it allows for the way there never shrinks. Unless it's turned back, a retimed trip has time for the handover and for that, or for the recorded time if that's less. A travel time can't outgrow a trip that hasn't begun, or the leg of a driver who is on that way. ‡ A leg only goes beyond its furthest stop if its driver is still with the train, ‡ isn't stood down, and has time for the way back |
| 5 | A duty's trips don't go beyond its minutes |
| 6 | A trip has one train. A duty's trips don't overlap or go beyond its times, and a driver's duties don't overlap. A way back can't outgrow a trip that isn't over, unless that takes all the time or minutes that its duty has. ‡ Nor can a new furthest stop, or a new time for it. No trip on a later duty is booked, or left to set off, ‡ before its driver is back from an overrun one that wasn't ended |
| 8 | What a train has finished, up to its last stop, keeps its driver unless the diversion is canceled ‡ |
| 11 | A period can't be made longer unless the knowledge that has lapsed keeps its old one § |

A new or retimed diversion also overlaps no other of that train's. The checks marked ‡ go by the database's clock, and pass over whatever is due within a minute of it. Those marked § go by the day before UTC's, since the database doesn't know the time zone. Knowledge and travel are checked when a driver is booked and when those facts change, so not for plans saved before these checks were added, or if a trip's `back_at` or a run's day is edited by hand. A leg that already broke rule 4 or 6 when the checks on ways there and overruns were added stays booked until it's judged again, as by setting that travel time.

**Only tested:**

- That the planner is given every driver who could help, which day each section is on, where each gap ends, which legs are under way and may move, saving and showing a plan, and which reason is given.
- That a change releases no more than it has to, covering again, giving minutes back, and what completing renews. A plain model of the whole service predicts each step of drawn evenings, on which up to eight trains compete for drivers as the clock passes midnight ([src/evenings](src/evenings)). The same model tries every end for each leg that's under way, on drawn journeys that keep losing their drivers. Other tests draw changes at each stage of one journey, and trains with two gaps.
- Of a retime: which legs it judges and in what order, saving them, its 409s for a closed diversion or a driver who has left, that a leg that's turned back never grows back, and rule 10. The same model predicts each retime of drawn evenings on which trains run late and early.
- That an overrun is noted, until when, and that a way that's put back to its longer time releases legs again (rule 6). The same model predicts drawn evenings of short duties, one straight after another.
- That covering again does give a driver back the stretch that the train is on. The model predicts that too, and another test draws mistakes at each minute of a journey.
- Rule 11: who may say what a driver knows, and that each use goes through the proved rule.
- Of a section's period: that plans, uses and `current_until` are all given the right one (rule 12), which legs a shorter one releases and from where, when lapsed knowledge gets a longer one, and rule 13. The model predicts drawn evenings on which periods change, and another test compares late reports with prompt ones as a period keeps growing.
- That a token stops working when it's said to.
- Controllers who act at once, retries after crashes, and that generated requests get no 500 (16 seeds).

The longest route is planned in 0.3 s among 1,000 drivers who each know a third of it, and in 2 to 4 s if they know all of it. Covering it again can take several such searches. Removing the way back of 1,000 drivers at once takes 2 to 3 s, and turning 1,000 back on their way there about 4 s. Retiming a train with 100 legs takes under 1 s, as does a shorter period that releases 1,000 drivers. If other controllers' changes keep conflicting with a plan, all writes wait while it's made once more. A request that gets no turn in 30 s has a 503 and can be sent again, as about half did when 20 of the slowest were sent at once. While a plan takes over a second, `/healthz` may give a 503 too.
