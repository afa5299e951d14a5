# Relief drivers for diversions

When a train is diverted, its driver may not know the new line. This HTTP service finds one driver who does, or a relay of up to four who hand over at stops. If nobody can drive a section, it names the section and says why. It keeps its data in Postgres.

## A day's work

1. An **admin** records the stations, the track sections between them and the train types.
2. **Trainers** record which sections and train types each driver has been assessed on. That knowledge lapses unless it's used, so they also report ordinary driving.
3. **Controllers** record how long it takes to travel between stations, and put drivers on duty. A duty says where a driver waits, and how many minutes they have left.
4. A controller submits a diversion with its station times. It comes back `covered`, with a leg for each driver, or `uncovered`, with the sections that are the trouble.
5. Things change. A train is retimed, a road closes, a driver is stood down, or their knowledge is withdrawn. The service takes drivers off the legs that they can't drive any more, and its reply lists the `uncovered_diversions`. The controller covers each of those again. A reply may also list `overrun_duties`, whose drivers can't get back within their duty.
6. Once the train has arrived, the controller completes the diversion, which renews its drivers' knowledge.

Retiming or covering again can move a leg, so tell each driver what `legs` then shows. [NOTES.md](NOTES.md) has the exact rules.

## Running it

Install Postgres 14 or later, and start the service on a development database:

```sh
export ADMIN_TOKEN=$(openssl rand -hex 16)
echo $ADMIN_TOKEN
stet run
```

It serves http://127.0.0.1:8080. Run the rest in a second shell, with ADMIN_TOKEN set to the same value. It needs GNU `date`, and curl 7.82 or later. First record a line from Lille through Douai to Arras, and put Ann on duty for tomorrow:

```sh
call() { curl -s -X "$1" "127.0.0.1:8080$2" -H "Authorization: Bearer $ADMIN_TOKEN" --json "$3"; }
day=$(date -u -d tomorrow +%F)

for station in LIL DOU ARR; do call PUT /stations/$station "{\"name\": \"$station\"}"; done
call PUT /sections/LIL-DOU '{"from_station": "LIL", "to_station": "DOU"}'
call PUT /sections/DOU-ARR '{"from_station": "DOU", "to_station": "ARR"}'
call PUT /train-types/TGV '{"name": "TGV Duplex"}'
call PUT /travel-times/LIL/DOU '{"minutes": 35}'
call PUT /travel-times/DOU/ARR '{"minutes": 25}'

stand_by() {  # a driver, the section that they know, and where they wait
  call PUT /drivers/$1 "{\"name\": \"$1\"}"
  for what in train_type/TGV section/$2; do
    call PUT /drivers/$1/knowledge/$what "{\"assessed_on\": \"$(date -u -d yesterday +%F)\"}"
  done
  call POST /duties "{\"driver\": \"$1\", \"station\": \"$3\", \"minutes\": 240,
    \"starts_at\": \"${day}T06:00:00Z\", \"ends_at\": \"${day}T14:00:00Z\"}"
}

stand_by ANN LIL-DOU LIL
```

Each travel time replies `{"uncovered_diversions":[],"overrun_duties":[]}`, the duty replies with its `id`, and the others have no body. Now divert a train, and keep its id:

```sh
reply=$(call POST /diversions "{\"train\": \"7214\", \"train_type\": \"TGV\",
  \"origin\": \"LIL\", \"departs_at\": \"${day}T10:00:00Z\", \"calls\": [
    {\"via\": \"LIL-DOU\", \"station\": \"DOU\",
     \"arrives_at\": \"${day}T10:20:00Z\", \"departs_at\": \"${day}T10:24:00Z\"},
    {\"via\": \"DOU-ARR\", \"station\": \"ARR\", \"arrives_at\": \"${day}T10:40:00Z\"}]}")
id=$(echo "$reply" | sed 's/^{"id":\([0-9]*\).*/\1/')
echo "$reply"
```

Ann only knows the way to Douai, so nobody is booked. These replies leave out the dates and a few fields, and your ids may differ.

```
{"id":1, "train":"7214", "status":"uncovered", "legs":[],
 "uncovered":[{"section":"DOU-ARR", "from_station":"DOU", "to_station":"ARR", "reason":"route_not_known"}]}
```

Put Bo on duty at Arras, and cover the train again:

```sh
stand_by BO DOU-ARR ARR
call POST /diversions/$id/cover ''
```

Ann now hands over to him at Douai. Each is on the platform 5 minutes before the train leaves, and their minutes include the way there and back.

```
{"id":1, "train":"7214", "status":"covered", "uncovered":[], "legs":[
 {"driver":"ANN", "sets_off_at":"…T09:55:00Z", "from_station":"LIL", "to_station":"DOU", "back_at":"…T10:55:00Z", "duty_minutes":60},
 {"driver":"BO", "sets_off_at":"…T09:54:00Z", "from_station":"DOU", "to_station":"ARR", "back_at":"…T10:40:00Z", "duty_minutes":46}]}
```

If you run it twice in a day, the duties and the train get a 409, since they're already there.

For real use, `stet release` builds the service into out/, to run on the Postgres that DATABASE_URL names. Set TIME_ZONE to the railway's, such as `Europe/Paris`, or its days are those of UTC. HOST and PORT say where it listens, and HOSTS lists the names that it answers to.

## The API

Send a token as `Authorization: Bearer …`. An admin may do everything, and all staff may read everything but the accounts. ADMIN_TOKEN is the only token for account 1, and only changing the setting ends it. Times are RFC 3339, in whole minutes. Codes are capital letters, digits, `-` and `_`. A list has `items`, and a `next` to pass as `?after=`. A write can be retried safely under an `Idempotency-Key` header.

| Who | Route | Body |
|-|-|-|
| Admin | `POST /accounts` | `name`, and a `role` of `controller`, `trainer` or `admin` |
| | `POST` or `DELETE /accounts/:id/token` | |
| | `PUT /stations/:code`, `PUT /train-types/:code` | `name` |
| | `PUT /sections/:code` | `from_station`, `to_station` |
| Trainer | `PUT /drivers/:driver` | `name` |
| | `PUT /drivers/:driver/knowledge/:subject/:code`, where the subject is `section` or `train_type` | `assessed_on` |
| | `DELETE` the same path, to withdraw it | |
| | `POST /drivers/:driver/uses`, for ordinary driving | `day`, `train_type`, `sections` |
| | `PUT /sections/:code/lapse`, for how long knowledge of it lasts unused | `days`, from 30 to 730 |
| Controller | `PUT` or `DELETE /travel-times/:from/:to` | `minutes` |
| | `POST /duties` | `driver`, `station`, `starts_at`, `ends_at`, `minutes` |
| | `POST /duties/:id/end`, to stand a driver down | |
| | `POST /diversions` | `train`, `train_type`, `origin`, `departs_at`, `calls` |
| | `POST /diversions/:id/cover`, `/cancel` or `/complete` | |
| | `PUT /diversions/:id/times`, for a train that's late or early | `departs_at`, and the same `calls` with new times |

`GET` works on `/accounts`, `/stations`, `/sections`, `/train-types`, `/drivers`, `/drivers/:driver/knowledge`, `/travel-times/:from`, `/duties?driver=`, `/diversions?status=`, `/diversions/:id` and `/healthz`.

A call has `via` (the section), `station` and `arrives_at`. The train stops there if it also has `departs_at`, or is the last. A diversion's `status` is `covered`, `uncovered`, `completed` or `canceled`. Each section in its `uncovered` has the reason of the driver who came nearest:

| Reason | Meaning |
|-|-|
| `route_not_known` | Nobody on duty knows the section that day |
| `train_not_known` | Those who do don't know the train |
| `no_stop_for_handover` | Those who know both don't know all the way between the nearest stops |
| `no_travel_time` | No travel time is recorded for their way there, or back |
| `cannot_reach_in_time` | They would have to set off in the past, or before their duty |
| `already_booked` | They have another trip then, which may be for this train, or are still out on an overrun duty |
| `not_enough_duty` | They lack the minutes, or wouldn't be back when their duty ends |
| `no_relay` | Each section has a possible driver, but no relay of up to four gets this far |
| `driver_released` | Its driver was taken off it, and nobody has looked for another yet |

## Limits

**Planning**

- The limit of four drivers is for each search. Covering again can take several searches, so a train may end up with more drivers, or with one driver twice.
- When plans tie, covering again can take the whole leg from a driver who has set off, though they could have kept part of it at no cost.
- `route_not_known` can be given when the driver who knows the section is on the train, with a second duty straight after.
- A train that has left a stop with no driver stays `uncovered`. If it's really still there, retime it and cover it again. Otherwise cancel it, and submit the rest from the next stop. A driver who has set off stays booked after that, so to use them for the rest, end their duty and add another.
- A duty's station is taken on trust, even if there's no time to get there from the driver's last duty.
- With no way back on record, a driver whose duty is overrun only counts as out until they get off the train. So they keep later legs that they may not be back for.
- An overrun shows only in the reply to the change that caused it.

**Mistakes that can't be undone**

- If too short a period makes knowledge lapse, a longer one doesn't bring it back. The driver needs a new assessment, or a late report of a drive that kept them current.
- If too long a travel time takes minutes from a driver who has set off, a shorter one doesn't give them back. End the duty, and add another.

**Running it**

- A diversion has 1 to 100 calls, and a drive lists at most 500 sections.
- Changing TIME_ZONE doesn't check the saved plans again.
- Keep the server's clock within a minute of the database's, or a change that falls due between the two may get a 500.
- The longest route is planned in 0.3 s among 1,000 drivers who each know a third of it, and in 2 to 4 s if they know all of it. A change that affects 1,000 drivers at once takes up to about 4 s.
- If other changes keep conflicting with a plan, all writes wait while it's made once more. A request that gets no turn in 30 s has a 503 and can be sent again, as about half did when 20 of the slowest were sent at once. While a plan takes over a second, `/healthz` may give a 503 too.
- A 503 can come sooner than 30 s. When about 30 callers wrote at once to a new database, five requests got one within a second.

**Data from older builds**

- A leg that already broke one of the database's checks when that was added stays booked until it's judged again, as by setting that travel time.
- A stretch that an older build took from its driver between stops isn't given back.
- A trip that was cut short before its furthest stop was recorded goes by its leg as it stands.
- If knowledge had missed several longer periods before each was recorded, a late report has to reach the last of them under its shortest period.

## What's proved, and what's only tested

### Proved

Each proof covers one decision, made from the facts that it's given. Looking up those facts, and saving and showing the answer, aren't proved.

- **A plan is safe** ([planner.stet](src/planning/planner.stet), in the terms of [promises.stet](src/planning/promises.stet)). Every section has exactly one driver, whose knowledge of it and of the train is current that day. Legs begin and end at stops, and each driver who is called out can get there in time. Each trip fits its duty's hours and minutes, and overlaps no other on that duty. One search calls out at most four drivers, and nobody twice.
- **A search finds the best plan there is.** No relay calls out fewer drivers, or as many for fewer minutes. If there's no plan, at least one section is named, and no relay gets the train through a named one. Those with a reason other than `no_relay` are exactly those that nobody could drive.
- **A driver who has set off loses no more of a leg than they have to** when a duty is ended, knowledge is withdrawn or a period is shortened ([losses.stet](src/losses.stet)). They keep it up to the last stop before the first unfinished section that they lose.
- **A driver who is on their way is in time** exactly if the recorded travel time gets them to the platform 5 minutes before the train leaves ([way_there.stet](src/way_there.stet)).
- **After a retime, a driver who has set off** turns back if they're late for the train ([ride.stet](src/ride.stet)). If it reaches their furthest stop at a new time, they get off at the last stop up to there that they can be back from, or else at the next. They keep no unfinished section that they don't know that day or haven't the duty for.
- **A later way back is counted in full,** or else the duty is overrun ([way_back.stet](src/way_back.stet)). On that duty, the driver keeps no later trip that they can't be back for or lack the minutes for. Unless it's overrun, they lose no more than that takes.
- **A timetable is valid** exactly when its sections join up, time never goes backward and each stop lasts at least a minute ([timetable.stet](src/timetable.stet)). It can replace another exactly when the route and stops are the same, and no time is changed to one in the past.
- **A drive renews knowledge** exactly when that's on record and hadn't lapsed by the day of the drive, and never moves a last use earlier ([knowledge.stet](src/knowledge.stet)).

### Checked by the database

No proof sees the SQL, so [database.stet](src/database.stet) checks the saved plans at each commit, whichever program writes. The numbers are those of the rules in NOTES.md.

| Rule | Check |
|-|-|
| 1 | A covered diversion has exactly one driver for each section |
| 2 | A driver knows the section and the train when they're booked or retimed. That knowledge can't be withdrawn, or lapse by a shorter period, while they keep an unfinished section that needs it |
| 3 | A leg goes from stop to stop. Between stops, a train only gets back the driver that it left with |
| 4 | A new or retimed trip has time for the way there. That way can't outgrow a leg whose driver is waiting or is on it |
| 5 | A duty's trips fit within its minutes and its hours |
| 6 | A driver's trips and duties don't overlap. Each way back is counted as far as the duty allows, and nobody has to set off while they're out on an overrun duty |
| 8 | What a train has finished, up to its last stop, keeps its driver unless the diversion is canceled |
| 11 | A longer period brings back no knowledge that has lapsed |

The checks that go by the clock allow a minute, and those on periods allow a day, since the database doesn't know the time zone. They don't catch a trip's `back_at` or a run's day being edited by hand.

### Only tested

Everything else is only tested. That includes rules 10, 12 and 13, the parts of the others that aren't listed above, and these:

- That the planner is given every driver who could help, that it ends in time without a panic, and which reason it gives.
- How covering again combines its searches, and which sections it then names.
- Which trips a change applies to, when a driver starts back, how long an overrun keeps them out, and what that costs their later duties.
- Which period applies to a driver's knowledge, late reports, and what completing a diversion renews.
- Who may do what, and the other refusals.
- Controllers who act at once, retries after crashes, and that generated requests get no 500.

Besides written cases, a plain model of the whole service predicts each step of drawn evenings, on which trains compete for drivers while the facts change ([src/evenings](src/evenings)). To run it all, use `stet prove --thorough` and `stet test --thorough --scripts`.
