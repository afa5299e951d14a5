import ./samples { route_through, waiting_at }

test "a trip has the way there, the handover and the way back" {
  runs = route_through("ABC").runs
  expect waiting_at("A", "ABC").trip_for(runs[0], runs[1]) == Trip { sets_off: 595, back_at: 640 }
  expect waiting_at("C", "ABC").trip_for(runs[0], runs[1]) == Trip { sets_off: 575, back_at: 620 }
  expect waiting_at("A", "AB").trip_for(runs[0], runs[1]) is none
  expect waiting_at("C", "BC").trip_for(runs[0], runs[1]) is none
}

test "a driver needs both the section and the train, on the day of the run" {
  (run, ann) = (route_through("AB").runs[0], waiting_at("A", "AB"))
  expect ann.is_qualified("TGV", Run { ..run, day: 1180 })
  expect not ann.is_qualified("TGV", Run { ..run, day: 1181 })
  expect not ann.is_qualified("ICE", run)
}

test "a trip may use the last minute, and no more" {
  ann = Standby { ..waiting_at("A", "AB"), starts: 500, ends: 700, minutes: 100 }
  expect ann.obstacle_to(Trip { sets_off: 500, back_at: 600 }, 500) is none
  expect ann.obstacle_to(Trip { sets_off: 600, back_at: 700 }, 0) is none
  expect ann.obstacle_to(Trip { sets_off: 499, back_at: 510 }, 0) == :cannot_reach_in_time
  expect ann.obstacle_to(Trip { sets_off: 500, back_at: 510 }, 501) == :cannot_reach_in_time
  expect ann.obstacle_to(Trip { sets_off: 500, back_at: 601 }, 0) == :not_enough_duty
  expect ann.obstacle_to(Trip { sets_off: 690, back_at: 701 }, 0) == :not_enough_duty
}

test "a booked trip takes its time and its minutes" {
  booked: List<Trip> = [Trip { sets_off: 600, back_at: 660 }]
  ann = Standby { ..waiting_at("A", "AB"), minutes: 100, booked }
  expect ann.obstacle_to(Trip { sets_off: 560, back_at: 600 }, 0) is none
  expect ann.obstacle_to(Trip { sets_off: 660, back_at: 700 }, 0) is none
  expect ann.obstacle_to(Trip { sets_off: 659, back_at: 670 }, 0) == :already_booked
  expect ann.obstacle_to(Trip { sets_off: 660, back_at: 701 }, 0) == :not_enough_duty
}
