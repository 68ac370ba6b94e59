// Limits how fast each seat at a table may send lines, so that nobody can flood it.
import rate_limit { Bucket, BucketLimit }
import ./command { Name }

// How fast lines may come from one seat, or from one connection.
pub const pace = BucketLimit { n: 5, per: 1s, burst: 50 }

// How long an allowance takes to gain one line.
pub const time_per_line: Duration = pace.per / pace.n

// A line has to wait for its seat's pace, and can be tried again after `pause`.
pub data TooSoon { pause: Duration }

// One table's allowances. Each stays with its player, so a new connection doesn't bring a new one.
pub type Paces {
  allowances: Map<Name, Bucket> = Map(),  // for all who were seated when the latest player joined
  freed: Bucket,                          // the lowest allowance of those who had left by then
}

pub fn Paces.new(now: MonotonicTime) -> Paces { Paces { freed: Bucket.full(pace, now) } }

// A newcomer may be anyone who has left, so they start with the lowest allowance of any who have.
// `seated` are the players who were there already.
pub fn Paces.admit(edit self, newcomer: Name, seated: [Name], now: MonotonicTime) {
  // A player who stays seated keeps their own pace, whoever has come or gone.
  claim every name in seated {
    if name != newcomer {
      identical(@allowances.get(name), (old @allowances).get(name))
    }
  }

  for name, allowance in @allowances {
    if not seated.has(name) and is_lower(allowance, @freed, now) { @freed = allowance }
  }

  @allowances.retain((name, _) => seated.has(name))
  @allowances[newcomer] = @freed
}

// Of two allowances with the same number of whole lines, the lower has longer to wait for its next.
fn is_lower(one: Bucket, other: Bucket, now: MonotonicTime) -> Bool {
  lines = one.remaining(pace, now)
  other_lines = other.remaining(pace, now)
  if lines != other_lines { return lines < other_lines }
  one.time_until_refill(pace, now) > other.time_until_refill(pace, now)
}

pub fn Paces.count_line(edit self, sender: Name, now: MonotonicTime) fails TooSoon {
  // Nobody pays for another player's line.
  claim every name: Name {
    if name != sender {
      identical(@allowances.get(name), (old @allowances).get(name))
    }
  }

  edit allowance = @allowances.get(sender) else panic("everyone who is seated was admitted")
  if allowance.try_take(pace, now) is :wait(pause) { fail TooSoon { pause } }
}
