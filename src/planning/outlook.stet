// Estimates how well a relay could go on, so that the search can skip those that can't win.
import ./promises { end_of, minutes_of, total_minutes }
import ./request { Leg, max_legs }

// How many sections are driven, and for how many duty minutes.
pub data Score { end: Size, minutes: Int }

pub fn Score.beats(self, other: Score) -> Bool {
  @end > other.end or (@end == other.end and @minutes < other.minutes)
}

// Whether getting to `end` in `minutes` would be no better than this.
pub spec fn Score.matches(self, end: Int, minutes: Int) -> Bool {
  end < @end or (end == @end and minutes >= @minutes)
}

// `best[room][at]` is the best that up to `room` legs could do from section `at`, if a driver could
// be used twice. So no real relay does better.
pub type Outlook { best: List<List<Score>> }

// The most that a relay can hope for, as in `after`, is no better than `score`.
pub spec fn Outlook.is_within(self, minutes: Int, leg: Leg, room: Int, score: Score) -> Bool {
  0 <= room < @best.size
    and leg.end < @best[room].size
    and score.matches(
      @best[room][leg.end].end,
      minutes + minutes_of(leg) + @best[room][leg.end].minutes,
    )
}

// Neither stopping at a section nor going on from it by any offer does better than `best` says.
pub spec fn Outlook.is_hopeful(self, offers: [List<Leg>], rooms: Int) -> Bool {
  @best.size == rooms and every room, scores in @best {
    scores.size == offers.size + 1 and every at, score in scores {
      score.matches(at, 0)
        and if room > 0 and at < offers.size {
          every leg in offers[at] { @is_within(0, leg, room - 1, score) }
        }
    }
  }
}

pub fn Outlook.new(offers: [List<Leg>]) -> Outlook {
  claim result.is_hopeful(offers, 4)

  var outlook = Outlook {
    best: [List.filled_by(offers.size + 1, at => Score { end: at, minutes: 0 })],
  }

  for room in 1..max_legs {
    var scores = outlook.best[room - 1]
    for at, legs in offers {
      invariant every from in 0..at {
        every leg in offers[from] { outlook.is_within(0, leg, room - 1, scores[from]) }
      }

      for leg in legs {
        invariant scores.size == offers.size + 1
          and every from, score in scores { score.matches(from, 0) }

        score = outlook.after(0, leg, room - 1)
        if score.beats(scores[at]) { scores[at] = score }
      }
    }

    outlook.best.push(scores)
  }

  outlook
}

// Returns the most that a relay can hope for if it has spent `minutes`, and then takes `leg` and up
// to `room` more.
pub fn Outlook.after(self, minutes: Int, leg: Leg, room: Int) -> Score {
  claim every score: Score {
    @is_within(minutes, leg, room, score) == score.matches(result.end, result.minutes)
  }

  rest = @best[room][leg.end]
  Score { end: rest.end, minutes: minutes + leg.trip.minutes() + rest.minutes }
}

// Each of these legs is offered where the one before it ends.
pub spec fn are_offered(offers: [List<Leg>], legs: [Leg]) -> Bool {
  every at, leg in legs {
    from = if at == 0 { 0 } else { legs[at - 1].end }
    from < offers.size and offers[from].has(leg)
  }
}

// No relay does better than was hoped for it at any of its legs.
pub proof fn never_exceeded(
  outlook: Outlook,
  offers: [List<Leg>],
  legs: [Leg],
  at: Int,
  room: Int,
  score: Score,
) {
  require outlook.is_hopeful(offers, 4) and are_offered(offers, legs)
  require 0 <= at < legs.size <= at + 1 + room
  require outlook.is_within(total_minutes(legs[..at]), legs[at], room, score)
  claim score.matches(end_of(legs), total_minutes(legs))
  decreases room

  if at + 1 < legs.size {
    never_exceeded(outlook, offers, legs, at + 1, room - 1, score)
  }
}
