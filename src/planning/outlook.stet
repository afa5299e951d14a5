// Estimates how well a relay could go on, so that the search can skip those that can't win.
import ./request { Leg, max_legs }

// How many sections are driven, and for how many duty minutes.
pub data Score { end: Size, minutes: Int }

pub fn Score.beats(self, other: Score) -> Bool {
  @end > other.end or (@end == other.end and @minutes < other.minutes)
}

// `best[room][at]` is the best that up to `room` legs could do from section `at`, if a driver could
// be used twice. So no real relay does better.
pub type Outlook { best: List<List<Score>> }

pub fn Outlook.new(offers: [List<Leg>]) -> Outlook {
  var outlook = Outlook {
    best: [List.filled_by(offers.size + 1, at => Score { end: at, minutes: 0 })],
  }

  for room in 1..max_legs {
    var scores = outlook.best[room - 1]
    for at, legs in offers {
      for leg in legs {
        score = outlook.after(0, leg, room - 1)
        if score.beats(scores[at]) { scores[at] = score }
      }
    }

    outlook.best.push(scores)
  }

  outlook
}

// Returns the most that a relay can hope for if it has spent `minutes`, and then takes `leg` and up
// to `room` more.
pub fn Outlook.after(self, minutes: Int, leg: Leg, room: Int) -> Score {
  rest = @best[room][leg.end]
  Score { end: rest.end, minutes: minutes + leg.trip.minutes() + rest.minutes }
}
