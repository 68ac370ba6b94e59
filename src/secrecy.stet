// Proves that a move tells nobody a secret that isn't theirs. Each function makes a move in two
// games that have different secrets, and compares what one player hears. Nothing calls this code.
//
// The steps take one kind of move at a time, since all of them at once is a very long search.
import ./command { Move }
import ./game { Game }
import ./play { Notice }
import ./refusal { Refusal }
import ./seating { Seat }

type Attempt = made(List<Notice>) | refused(Refusal)

inline fn attempt(edit current: Game, seat: Seat, move: Move) -> Attempt {
  :made(play.perform(edit current, seat, move) catch refusal { return :refused(refusal) })
}

// The two games may differ in every list, finding, trace, ballot and whisper, and in the other
// players' roles.
spec fn look_alike(one: Game, other: Game, listener: Seat) -> Bool {
  listener < one.names.size
    and identical(one.names, other.names)
    and identical(one.proceedings, other.proceedings)
    and one.is_visitor(listener) == other.is_visitor(listener)
}

// Whether the listener hears the same lines, in the same order, unless the game has just ended.
spec fn sound_alike(current: Game, listener: Seat, one: [Notice], other: [Notice]) -> Bool {
  current.proceedings.phase is :over
    or (one.size == other.size and every at in 0..one.size {
      one[at].to == other[at].to
        and if play.hears(current, listener, one[at].to) { one[at].text == other[at].text }
    })
}

// What a player hears of someone else's move doesn't depend on any secret, or on whom a ballot
// names. The games still look alike afterwards, so that goes for every move until the reveal.
pub fn a_move_tells_others_nothing(
  edit one: Game,
  edit other: Game,
  listener: Seat,
  mover: Seat,
  move: Move,
  other_move: Move,
) -> ProofOnly<Bool> fails nothing {
  claim if listener != mover and look_alike(old one, old other, listener) { result }

  if move != other_move and not (move is :vote(_) and other_move is :vote(_)) {
    return proof_only(true)
  }

  // Only the mover is told of a refusal.
  :made(first) = attempt(edit one, mover, move) else return proof_only(true)
  :made(second) = attempt(edit other, mover, other_move) else return proof_only(true)
  spec is_compared = listener != mover and look_alike(old one, old other, listener)
  spec agree = look_alike(one, other, listener) and sound_alike(one, listener, first, second)
  prove if is_compared and move is :me | :board | :recall { agree }

  // A whisper, or the news of a copy, is the same in both games. This spares a long search.
  prove if is_compared and move is :whisper(_) { first == second }
  prove if is_compared and move is :copy(_) {
    first.size == 2 and second.size == 2 and first[0] == second[0]
  }

  prove if is_compared and move is :whisper(_) { agree }
  prove if is_compared and move is :copy(_) { agree }
  prove if is_compared and move is :inspect(_, _) { agree }
  prove if is_compared and move is :report(_) { agree }
  prove if is_compared and move is :declare(_) { agree }
  prove if is_compared and move is :trace(_, _, _) | :untrace(_, _) { agree }
  prove if is_compared and move is :vote(_) { agree }

  // The prover doesn't need this step, which is here to complete the list of moves.
  prove if is_compared and move is :ready { agree }
  proof_only(agree)
}

// An original can't tell whether anyone else has whispered, copied or asked for their secrets,
// either then or by a later recall.
pub fn a_private_move_makes_no_sound(
  edit current: Game,
  listener: Seat,
  mover: Seat,
  move: Move,
) -> ProofOnly<Bool> fails nothing {
  claim if listener != mover and move is :whisper(_) | :copy(_) | :me | :board { result }

  if listener >= current.names.size or current.is_visitor(listener) { return proof_only(true) }
  before = copy current
  outcome = attempt(edit current, mover, move)
  proof_only(
    look_alike(before, current, listener)
      and current.recall(listener) == before.recall(listener)
      and if outcome is :made(notices) {
        every notice in notices { not play.hears(current, listener, notice.to) }
      }
  )
}

// Nobody, of either side, can tell that someone else has traced or untraced: they hear nothing, and
// what they can ask for stays the same.
pub fn a_trace_makes_no_sound(
  edit current: Game,
  listener: Seat,
  mover: Seat,
  move: Move,
) -> ProofOnly<Bool> fails nothing {
  claim if listener != mover { result }

  if move is not :trace(_, _, _) | :untrace(_, _) { return proof_only(true) }
  if listener >= current.names.size { return proof_only(true) }
  before = copy current
  outcome = attempt(edit current, mover, move)
  is_unchanged = current.dossier(listener) == before.dossier(listener)
    and current.progress(listener) == before.progress(listener)
  proof_only(
    is_unchanged
      and look_alike(before, current, listener)
      and if outcome is :made(notices) {
        every notice in notices { not play.hears(current, listener, notice.to) }
      }
  )
}

// A trace or a declaration gets the same answer in a game where it's true as in one where it's
// false. The two may differ even in the mover's own list.
pub fn a_lie_sounds_like_the_truth(
  edit one: Game,
  edit other: Game,
  mover: Seat,
  move: Move,
) -> ProofOnly<Bool> fails nothing {
  claim if look_alike(old one, old other, mover) { result }

  if move is not :declare(_) | :trace(_, _, _) { return proof_only(true) }
  first = attempt(edit one, mover, move)
  second = attempt(edit other, mover, move)
  spec is_compared = look_alike(old one, old other, mover)
  prove if is_compared and move is :declare(_) { first == second }
  prove if is_compared and move is :trace(_, _, _) { first == second }
  proof_only(first == second)
}

// Whether a move is refused, and why, depends on no secret but the mover's own role, whether
// they've copied yet, and for `untrace`, their own traces.
pub fn a_refusal_tells_nothing(
  edit one: Game,
  edit other: Game,
  mover: Seat,
  move: Move,
) -> ProofOnly<Bool> fails nothing {
  claim if look_alike(old one, old other, mover) { result }

  if one.is_due_to_copy(mover) != other.is_due_to_copy(mover) { return proof_only(true) }
  if move is :untrace(_, _) and one.dossier(mover).traces != other.dossier(mover).traces {
    return proof_only(true)
  }

  :refused(first) = attempt(edit one, mover, move) else return proof_only(true)
  second = attempt(edit other, mover, move)
  spec is_compared = look_alike(old one, old other, mover)
  prove if is_compared and move is :me | :board | :recall | :whisper(_) {
    second == :refused(first)
  }

  prove if is_compared and move is :copy(_) { second == :refused(first) }
  prove if is_compared and move is :inspect(_, _) { second == :refused(first) }
  prove if is_compared and move is :report(_) { second == :refused(first) }
  prove if is_compared and move is :declare(_) { second == :refused(first) }
  prove if is_compared and move is :trace(_, _, _) | :untrace(_, _) { second == :refused(first) }

  // The prover doesn't need these steps, which are here to complete the list of moves.
  prove if is_compared and move is :ready { second == :refused(first) }
  prove if is_compared and move is :vote(_) { second == :refused(first) }
  proof_only(second == :refused(first))
}

// A player's own move tells them only what's then in their dossier, the feature they inspect, and
// the talk that's kept for them. `game.adds_talk` says which that is.
pub fn a_move_tells_its_maker_only_their_own(
  edit one: Game,
  edit other: Game,
  mover: Seat,
  move: Move,
) -> ProofOnly<Bool> fails nothing {
  claim if look_alike(old one, old other, mover) { result }

  if move is :recall and one.recall(mover) != other.recall(mover) { return proof_only(true) }
  if move is :inspect(name, feature) and one.names.find(name) is some(target) {
    if one.dossier(target).looks.value(feature) != other.dossier(target).looks.value(feature) {
      return proof_only(true)
    }
  }

  :made(first) = attempt(edit one, mover, move) else return proof_only(true)
  :made(second) = attempt(edit other, mover, move) else return proof_only(true)
  if one.dossier(mover) != other.dossier(mover) { return proof_only(true) }
  spec is_compared = look_alike(old one, old other, mover)
  spec agree = look_alike(one, other, mover) and sound_alike(one, mover, first, second)
  prove if is_compared and move is :me | :board | :recall { agree }

  // A whisper, or the answer to a copy, is the same in both games. This spares a long search.
  prove if is_compared and move is :whisper(_) { first == second }
  prove if is_compared and move is :copy(_) {
    first.size == 2 and second.size == 2 and first[0] == second[0] and first[1] == second[1]
  }

  prove if is_compared and move is :whisper(_) { agree }
  prove if is_compared and move is :copy(_) { agree }
  prove if is_compared and move is :inspect(_, _) { agree }
  prove if is_compared and move is :report(_) { agree }
  prove if is_compared and move is :declare(_) { agree }
  prove if is_compared and move is :trace(_, _, _) | :untrace(_, _) { agree }
  prove if is_compared and move is :vote(_) { agree }

  // The prover doesn't need this step, which is here to complete the list of moves.
  prove if is_compared and move is :ready { agree }
  proof_only(agree)
}
