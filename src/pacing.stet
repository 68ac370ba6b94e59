// Limits how fast each seat at a table may send lines, so that nobody can flood it.
import rate_limit { Bucket, BucketLimit }
import shared_state { KeyQueue, Table, Visitor }
import ./command { Name }
import ./roster { ClientId }

// How fast lines may come from one seat, or from one connection.
pub const pace = BucketLimit { n: 5, per: 1s, burst: 50 }

// A line has to wait for its seat's pace, and can be tried again after `pause`.
pub data TooSoon { pause: Duration }

// One table's allowances. Each stays with its player, so a new connection doesn't bring a new one.
pub type Paces {
  allowances: Map<Name, Bucket> = Map(),  // for all who were seated when the latest player joined
  freed: Bucket,                          // the lowest allowance of those who had left by then

  // For each seat, the clients who have sent its key and have yet to get it, if there are any.
  claimants: Table<Name, KeyQueue<ClientId>> = Table(),
}

pub fn Paces.visit_tables(edit self, edit visitor: Visitor) {
  @claimants.visit_with_rows(edit visitor, KeyQueue.visit)
}

pub fn Paces.new(now: MonotonicTime) -> Paces { Paces { freed: Bucket.full(pace, now) } }

// A newcomer may be anyone who has left, so they start with the lowest allowance of any who have.
// `seated` are the players who were there already.
pub fn Paces.admit(edit self, newcomer: Name, seated: [Name], now: MonotonicTime) {
  // A player who stays seated keeps their own pace, whoever has come or gone.
  claim every name in seated {
    if name != newcomer {
      identical(@allowances.get(name), (old @allowances).get(name))
    }
  }

  for name, allowance in @allowances {
    if not seated.has(name) and is_lower(allowance, @freed, now) { @freed = allowance }
  }

  @allowances.retain((name, _) => seated.has(name))
  @allowances[newcomer] = @freed
}

fn is_lower(one: Bucket, other: Bucket, now: MonotonicTime) -> Bool {
  (one.remaining(pace, now), other.time_until_refill(pace, now))
    < (other.remaining(pace, now), one.time_until_refill(pace, now))
}

pub fn Paces.join_queue(edit self, client: ClientId, name: Name) {
  @claimants.get_or_insert(name, KeyQueue()).push_back(client)
}

pub fn Paces.leave_queue(edit self, client: ClientId) {
  for name in @claimants.keys_where((_, queue) => queue.has(client)) {
    @claimants.at_to_edit(name).remove(client)
    if @claimants.at(name).is_empty() { @claimants.remove(name) }
  }
}

// While keys are waiting for a seat, its next line is kept for the first of them.
pub fn Paces.count_line(edit self, client: ClientId, sender: Name, now: MonotonicTime)
    fails TooSoon {
  // Nobody who came after a waiting key, or who holds the seat, can use up that key's line.
  claim if (old @claimants).get(sender)?.first() is some(first) and first != client {
    fails and identical(self, old self)
  }

  // Nobody pays for another player's line.
  claim every name: Name {
    if name != sender {
      identical(@allowances.get(name), (old @allowances).get(name))
    }
  }

  if @claimants.get(sender)?.first() is some(first) and first != client {
    fail TooSoon { pause: pace.per / pace.n }
  }

  edit allowance = @allowances.get(sender) else panic("everyone who is seated was admitted")
  if allowance.try_take(pace, now) is :wait(pause) { fail TooSoon { pause } }
}
