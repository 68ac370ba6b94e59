// One table: who has its seats and keys, and the game that they're playing. It never touches a
// socket: each change returns the letters to send.
import codec
import sha256
import ./command { Name, Request }
import ./game { Game }
import ./mail { Letter }
import ./meeting { stages_left }
import ./past_game { PastGame, Recap }
import ./play { Notice }
import ./refusal { Refusal }
import ./roster { ClientId, Player }
import ./seating { Seat, max_players, min_players }
import ./stage_clock { Alarm, StageClock, awaits_someone_here, is_half_away, is_nobody_here }
import ./wording

// How long a game is kept, with its clock stopped, once everyone is away.
const time_to_abandon = 10m

// A game that's under way.
data LiveGame { current: Game, clock: StageClock }

pub type Room {
  name: Name,
  pub readonly opened_by: u64,
  players: List<Player> = [],
  live_game: LiveGame? = none,
  last_game: Frozen<PastGame>? = none,  // frozen, since every command copies its room
}
  // While there's a game, `players` is in the order of its seats.
  claim if @live_game is some(live) {
    @players.size == live.current.names.size
      and every seat, player in @players { player.name == live.current.names[seat] }
  }

  // The game that's kept for its reveal is over, so it has no secrets left to keep.
  claim if @last_game is some(past) {
    past.played.proceedings.phase is :over and past.keys.size == past.played.names.size
  }

  // A game is kept as it ends, with the keys of all who played in it, until another one ends.
  claim every method {
    if old @live_game is some(before) and @live_game is none {
      @last_game is some(past)
        and past.played.names == before.current.names
        and past.keys == (old @players).map(player => player.key)
    } else {
      identical(@last_game, old @last_game)
    }
  }

  // During a game, a seat only changes hands by its key, and only its holder can leave it.
  claim every method except [rejoin, leave] {
    if old @live_game is not none and @live_game is not none { @players == old @players }
  }

  // Nothing that a player does can stall a game. It never goes back, and its clock only starts
  // again at a later stage, or when the whole table has been away.
  claim every method {
    if old @live_game is some(before) and @live_game is some(after) {
      before.stages_left() > after.stages_left()
        or (before.stages_left() == after.stages_left()
          and (after.clock.started == before.clock.started or is_nobody_here(old @players)))
    }
  }

  // An outage is on record from the moment that half the table is away, until its stage ends.
  claim if @live_game is some(live) and is_half_away(@players) { live.clock.had_outage }
  claim every method {
    if old @live_game is some(before) and @live_game is some(after) {
      if before.clock.had_outage and before.stages_left() == after.stages_left() {
        after.clock.had_outage
      }
    }
  }

  // A game starts with nothing to recall, and only a player's command changes that.
  claim every method {
    if old @live_game is none and @live_game is some(LiveGame { current, .. }) {
      every seat in 0..current.names.size { current.recall(seat) == [] }
    }
  }

  claim every method except [handle] {
    if old @live_game is some(before) and @live_game is some(after) {
      game.keeps_talk(before.current, after.current)
    }
  }

spec fn LiveGame.stages_left(self) -> Int { stages_left(@current.proceedings) }

spec fn LiveGame.promised_until(self) -> MonotonicTime {
  @clock.promised_until(@current.proceedings)
}

pub fn Room.new(name: Name, opened_by: u64) -> Room { Room { name, opened_by } }

// Whether the table can be forgotten.
pub fn Room.is_abandoned(self, now: MonotonicTime) -> Bool {
  // A reveal isn't lost with its table, even if everyone has left.
  claim if @last_game is some(past) and now < past.ended + 10m { not result }

  if @last_game is some(past) and past.is_recent(now) { return false }
  @players.all(player => player.presence is :away(since) and now - since >= time_to_abandon)
}

pub fn Room.join(edit self, client: ClientId, name: Name) -> List<Letter> fails Refusal {
  // A key can't be guessed, since it's 16 fresh random bytes.
  claim if succeeds {
    last Random.bytes(16) returned drawn and @players.last()?.key == codec.hex(drawn)
  }

  if @live_game is not none { fail Refusal.game_under_way }
  if @players.any(player => player.name == name) { fail Refusal.name_taken }
  if @players.size >= max_players { fail Refusal.table_full }

  arrival = mail.to_everyone(@players, wording.sits_down(name))
  key = codec.hex(Random.bytes(16))
  @players.push(Player { name, key, presence: :here(client) })
  arrival + [Letter { to: client, text: wording.welcome(@name, @players, name, key) }]
}

// `displaced` is the connection that had the seat, which may have died without our noticing.
pub data Return { displaced: ClientId?, letters: List<Letter> }

pub fn Room.rejoin(edit self, client: ClientId, key: Str, now: MonotonicTime) -> Return
    fails Refusal {
  // A seat's key always gets it back, and nothing else does.
  claim succeeds == (old @players).any(player => player.key == key)
  claim if succeeds {
    @players.any(player => player.key == key and player.presence == :here(client))
  }

  claim @players.size == (old @players).size and every seat, was in old @players {
    @players[seat] == was
      or (was.key == key and @players[seat] == Player { ..was, presence: :here(client) })
  }

  // The game stays as it was, and nobody loses any time.
  claim if old @live_game is some(before) {
    @live_game is some(after)
      and identical(after.current, before.current)
      and (after.clock.started == before.clock.started or after.clock.started == now)
  }

  // The others are only told who is back.
  claim if succeeds {
    every letter in result.letters {
      letter.to == client or any player in @players {
        player.key == key and letter.text == wording.is_back(player.name)
      }
    }
  }

  // The only secrets that the player is told are those of the seat that has their key.
  claim if succeeds and @live_game is some(LiveGame { current, .. }) {
    every letter in result.letters {
      any seat in 0..@players.size {
        @players[seat].key == key
          and (letter.text == wording.is_back(@players[seat].name)
            or letter.text == @status(now)
            or letter.text == wording.dossier(current.names, current.dossier(seat))
            or letter.text
              == wording.reminder(current.names, current.proceedings, seat, current.progress(seat)))
      }
    }
  }

  // Between games, they're sent the reveal if their key is owed it.
  claim if succeeds and @live_game is none and @recap(key, now) is some(recap) {
    result.letters.has(Letter { to: client, text: recap.text })
  }

  seat = @seat_with_key(key) else fail Refusal.wrong_key
  if edit @live_game is some(live) { live.clock.note_return(@players, now) }
  displaced = if @players[seat].presence is :here(previous) { previous } else { none }
  @players[seat].presence = :here(client)

  var letters = mail.to_everyone(@players, wording.is_back(@players[seat].name))
  if @live_game is some(live) {
    letters.append(mail.address(@players, live.current, [play.briefing(live.current, seat)]))
  } else if @recap(key, now) is some(recap) {
    letters.push(Letter { to: client, text: recap.text })
  }

  letters.push(Letter { to: client, text: @status(now) })
  if @live_game is some(live) and play.reminder(live.current, seat) is some(text) {
    letters.push(Letter { to: client, text })
  }

  Return { displaced, letters }
}

// Returns none unless the key was used in a recent game.
pub fn Room.recap(self, key: Str, now: MonotonicTime) -> Recap? {
  // For ten minutes, the key of anyone who played gets that game's reveal. No other key does.
  claim (result is not none)
    == (@last_game is some(past) and past.keys.has(key) and now < past.ended + 10m)
  claim if result is some(recap) and @last_game is some(past) {
    recap.text == play.reveal_text(past.played)
      and any seat, each in past.keys { each == key and recap.name == past.played.names[seat] }
  }

  (try @last_game).recap(key, now)
}

pub fn Room.leave(edit self, client: ClientId, now: MonotonicTime) -> List<Letter> {
  claim if old @live_game is not none {
    every seat, was in old @players {
      @players[seat] == was
        or (was.presence == :here(client)
          and @players[seat] == Player { ..was, presence: :away(now) })
    }
  }

  // The game and its clock stay as they were, unless this makes an outage.
  claim if old @live_game is some(before) {
    @live_game is some(after)
      and identical(after.current, before.current)
      and stage_clock.only_notes_outage(before.clock, after.clock, @players)
  }

  seat = @seat_of(client)
  edit live = @live_game else {
    player = @players.remove(seat)
    return mail.to_everyone(@players, wording.leaves(player.name))
  }

  @players[seat].presence = :away(now)
  live.clock.note_departure(@players)
  mail.to_everyone(@players, wording.is_away(@players[seat].name))
}

pub fn Room.handle(
  edit self,
  client: ClientId,
  request: Request,
  now: MonotonicTime,
) -> List<Letter> fails Refusal {
  // A reveal's ten minutes count from the command that ended its game.
  claim if old @live_game is not none and @live_game is none { @last_game?.ended == now }

  // A move is made for the seat that this connection holds, and the only letters that it causes are
  // its notices, to those who may hear them.
  claim before play.perform(_, seat, move) {
    (old @players).get(seat)?.presence == :here(client) and request == :move(move)
  }

  claim if succeeds and request is :move(_) and old @live_game is some(before) {
    last play.perform returned notices
      and mail.are_addressed(result, old @players, before.current, notices)
  }

  // Each stage's time counts from the command that began it.
  claim if succeeds and @live_game is some(after) {
    after.clock.started == now
      or (old @live_game is some(before) and after.stages_left() == before.stages_left())
  }

  // Declaring and tracing take no turn, and affect no clock.
  claim if request is :move(:declare(_) | :trace(_, _, _) | :untrace(_, _))
      and old @live_game is some(before)
      and @live_game is some(after) {
    after.clock == before.clock
      and after.current.proceedings.stage() == before.current.proceedings.stage()
      and after.current.proceedings.finished == before.current.proceedings.finished
  }

  // Talk is recorded as its sender's, and as they typed it. No other command is recorded.
  claim if old @live_game is some(before) and @live_game is some(after) {
    match request {
      :say(text) => game.adds_talk(before.current, after.current, @seat_of(client), :aloud, text)
      :move(:whisper(text)) if succeeds =>
        game.adds_talk(before.current, after.current, @seat_of(client), :whispered, text)
      else => game.keeps_talk(before.current, after.current)
    }
  }

  // At any stage of a game, a recall leaves the table as it was, and only its sender is answered.
  claim if request is :move(:recall)
      and old @live_game is some(LiveGame { current, .. })
      and current.proceedings.phase is not :over {
    succeeds and identical(self, old self) and every letter in result {
      letter == Letter { to: client, text: wording.recall(current.recall(@seat_of(client))) }
    }
  }

  seat = @seat_of(client)
  match request {
    :say(message) => {
      if edit @live_game is some(live) { live.current.say(seat, message) }
      mail.to_everyone(@players, wording.say(@players[seat].name, message))
    }
    :who => [Letter { to: client, text: @status(now) }]
    :start => @start(seat, now)
    :move(move) => {
      edit live = @live_game else fail Refusal.no_game
      stage = live.current.proceedings.stage()
      answers = live.current.proceedings.finished.size
      notices = play.perform(edit live.current, seat, move)
      if live.current.proceedings.stage() != stage {
        live.clock = StageClock(@players, now)
      } else if live.current.proceedings.finished.size > answers {
        live.clock.note_answer(now)
      }

      @publish(notices, now)
    }
  }
}

// Whether `tick` has anything to do.
pub fn Room.is_due(self, now: MonotonicTime) -> Bool { @alarm(now) is not none }

fn Room.alarm(self, now: MonotonicTime) -> Alarm? {
  live = try @live_game
  live.clock.alarm(@players, live.current.proceedings, now)
}

// Warns that time is short, or moves the game on if it has run out.
pub fn Room.tick(edit self, now: MonotonicTime) -> List<Letter> {
  // Once the time is up, the game ends or gets nearer to its end, unless it's paused.
  claim if old @live_game is some(before) and @live_game is some(after) {
    if now >= before.promised_until() and not is_nobody_here(old @players) {
      after.stages_left() < before.stages_left()
    }
  }

  // The next stage's time counts from now, and so do a reveal's ten minutes.
  claim if old @live_game is not none and @live_game is none { @last_game?.ended == now }
  claim if old @live_game is some(before) and @live_game is some(after) {
    after.stages_left() == before.stages_left() or after.clock.started == now
  }

  // Until then, it waits for a player who is here.
  claim if old @live_game is some(before)
      and awaits_someone_here(old @players, before.current.proceedings) {
    if now < before.promised_until() {
      @live_game is some(after) and identical(after.current, before.current)
    }
  }

  // Nor is it cut short while half the table is cut off, or after they return.
  claim if old @live_game is some(before)
      and (is_half_away(old @players) or before.clock.had_outage) {
    if now < before.promised_until() {
      @live_game is some(after) and identical(after.current, before.current)
    }
  }

  // It sends nothing but a warning, or a time-out's notices to those who may hear them.
  claim if old @live_game is some(before) {
    (last play.time_up returned notices
        and mail.are_addressed(result, old @players, before.current, notices))
      or every letter in result { letter.text == before.waiting_for(old @players, now) }
  }

  alarm = @alarm(now) else return []
  edit live = @live_game else panic("only a game has a time limit")
  match alarm {
    :warning(deadline) => {
      live.clock.note_warning(deadline)
      mail.to_everyone(@players, live.waiting_for(@players, now))
    }
    :time_up => {
      notices = play.time_up(edit live.current)
      live.clock = StageClock(@players, now)
      @publish(notices, now)
    }
  }
}

fn LiveGame.waiting_for(self, players: [Player], now: MonotonicTime) -> Text {
  time_left = @clock.deadline(players, @current.proceedings) - now
  wording.waiting(@current.names, @current.proceedings, time_left)
}

fn Room.start(edit self, starter: Seat, now: MonotonicTime) -> List<Letter> fails Refusal {
  if @live_game is not none { fail Refusal.game_under_way }
  if @players.size < min_players { fail Refusal.too_few_players }

  current = Game(@names())
  notices = play.opening(current, starter)
  @live_game = LiveGame { current, clock: StageClock(@players, now) }
  @publish(notices, now)
}

// Addresses the game's notices. If they end it, it's put by, and the table is cleared for another.
fn Room.publish(edit self, notices: [Notice], now: MonotonicTime) -> List<Letter> {
  claim old @live_game is some(before)
    and mail.are_addressed(result, old @players, before.current, notices)

  // The game that's kept is the very one that ended.
  claim if old @live_game is some(before) and @live_game is none {
    @last_game is some(past) and identical(past.played, before.current) and past.ended == now
  }

  // A game that isn't over goes on as it was.
  claim if @live_game is some(after) {
    identical(@live_game, old @live_game) and after.current.proceedings.phase is not :over
  }

  live = @live_game else panic("only a game makes notices")
  letters = mail.address(@players, live.current, notices)
  if live.current.proceedings.phase is :over {
    keys = @players.map(player => player.key)
    @last_game = Frozen.of(PastGame { played: live.current, keys, ended: now })
    @live_game = none
    @players.retain(player => player.presence is :here(_))
  }

  letters
}

fn Room.status(self, now: MonotonicTime) -> Text {
  roll_call = wording.roll_call(@name, @players)
  live = @live_game else return roll_call
  "{roll_call}\n{live.waiting_for(@players, now)}"
}

pub fn Room.names(self) -> List<Name> { @players.map(player => player.name) }

pub fn Room.name_of(self, client: ClientId) -> Name { @players[@seat_of(client)].name }

pub fn Room.name_with_key(self, key: Str) -> Name? { @players[try @seat_with_key(key)].name }

fn Room.seat_with_key(self, key: Str) -> Seat? {
  @players.find_where(player => sha256.constant_time_eq(player.key, key))
}

// A seat's number changes as others leave, so the hall only knows players by name.
fn Room.seat_of(self, client: ClientId) -> Seat {
  @players.find_where(player => player.presence == :here(client))
    else panic("the hall only passes on a client who is seated here")
}
