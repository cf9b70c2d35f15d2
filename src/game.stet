// A whole game: three pies, on three nights, at one table.
import random
import ./board { Price, Standing }
import ./cast { Character }
import ./clues { Headcount, Seat }
import ./computer
import ./detective { Detective }
import ./night { Night }
import ./scene { Move, PastNight, Scene, View, owed_in_all }

pub const nights = 3
pub const player: Seat = 0

pub type Game {
  pub readonly rivals: List<Character>,  // they sit in order after the player
  pub readonly night: Night,
  seed: Int,
}
  claim @night.scene.past.size < nights

// Each use of chance has its own stream of the seed, so that none can give away another.
type Stream = casting | whims | dealing | detective

fn stream(seed: Int, purpose: Stream, night: Int = 0, moment: Int = 0) -> random.Rng {
  random.stream(seed, stream_index(purpose, night, moment))
}

fn stream_index(purpose: Stream, night: Int, moment: Int) -> Int {
  (moment * nights + night) * Stream.all.size + Int(purpose)
}

pub proof fn no_stream_is_shared(a: (Stream, Size, Size), b: (Stream, Size, Size)) {
  require a != b and a.1 < nights and b.1 < nights

  claim stream_index(a.0, a.1, a.2) != stream_index(b.0, b.1, b.2)
}

pub fn Game.new(headcount: Headcount, seed: Int, allows_blackmail: Bool = true) -> Game {
  var casting = stream(seed, :casting)
  rivals = casting.sample(Character.all, headcount - 1).sorted_by(each => Int(each))
  Game { rivals, night: deal_night(headcount, seed, [], allows_blackmail), seed }
}

fn deal_night(
  headcount: Headcount,
  seed: Int,
  take past: List<PastNight>,
  allows_blackmail: Bool,
) -> Night {
  // The detective's offers don't come from the same numbers as the hidden hands.
  claim before clues.deal(_, rng) { rng == stream(seed, :dealing, past.size) }
  claim before Detective.new(_, rng) { rng == stream(seed, :detective, past.size) }

  // Each seat plays with the hand that it was dealt.
  claim before Night.new(hands, _, _, _) { clues.deal returned hands }

  var dealing = stream(seed, :dealing, past.size)
  hands = clues.deal(headcount, edit dealing)
  Night.new(hands, stream(seed, :detective, past.size), past, allows_blackmail)
}

pub fn Game.is_over(self) -> Bool {
  @night.scene.is_over and @night.scene.past.size + 1 == nights
}

pub fn Game.start_next_night(edit self) {
  require @night.scene.is_over and not @is_over()

  // All that happened is kept, since both the totals and the suspects' memories are read from it.
  spec last = old @night.scene
  claim @night.scene.past == last.past + [PastNight { board: last.board, events: last.events }]

  // The same suspects start again, under oath, with no pacts, no hush money and nothing on file.
  claim @rivals == old @rivals and @night.scene.board.standings.size == last.board.standings.size
  claim @night.scene.board.deals.is_empty() and not @night.scene.is_over
  claim every standing in @night.scene.board.standings {
    standing == Standing {
      verdict: :unproven,
      is_sworn: true,
      partner: none,
      forfeits: 0,
      hush: 0,
      paid_by: [none; clues.max_suspects],
    }
  }

  scene = @night.scene
  past = scene.past + [PastNight { board: scene.board, events: scene.events }]
  @night = deal_night(scene.board.headcount(), @seed, past, scene.allows_blackmail)
}

pub fn Game.player_view(self) -> View {
  claim result.seat == player and result.hand == @night.view(player).hand

  @night.view(player)
}

// Returns every seat's view, which is the only way for the player to be shown another hand.
pub fn Game.showdown(self) -> List<View> {
  proved require @night.scene.is_over

  @night.scene.board.seats().map(seat => @night.view(seat))
}

// Makes the player's move, or fails with a Refusal.
pub fn Game.play(edit self, move: Move) {
  require @night.scene.mover() == player

  // The move that's played is the one that the player chose, and no other.
  claim Night.play.calls.size == 1
  claim before Night.play(_, played) { played == move }

  @night.play(move)
}

pub fn Game.play_computer(edit self) {
  require @night.scene.mover() != player and not @night.scene.is_over

  // A computer suspect decides from their own view, in their own character, and by whims that
  // neither the deal nor another decision has drawn on.
  spec scene = old @night.scene
  claim before computer.choose(view, character, rng) {
    identical(view, (old @night).view(scene.mover()))
      and character == (old @rivals)[scene.mover() - 1]
      and rng == stream(old @seed, :whims, scene.past.size, scene.events.size)
  }

  claim before Night.play(_, played) { computer.choose returned played }

  move = @computer_move()
  @night.play(move) catch refusal { panic("a computer suspect's move was refused: {refusal}") }
}

// Each decision has a new generator. How much a suspect draws depends on their hand, so one that
// was passed on would carry news of that hand to the next suspect.
fn Game.computer_move(self) -> Move {
  scene = @night.scene
  seat = scene.mover()
  var whims = stream(@seed, :whims, scene.past.size, scene.events.size)
  computer.choose(@night.view(seat), @rivals[seat - 1], edit whims)
}

spec fn differ_only_in_hands(a: Game, b: Game) -> Bool {
  night.differ_only_in_hands(a.night, b.night) and identical(a, Game { ..b, night: a.night })
}

// Whatever the others hold, a computer suspect makes the same move.
pub fn a_computer_ignores_other_hands(a: Game, b: Game) -> Bool {
  proved require differ_only_in_hands(a, b)
  claim result

  seat = a.night.scene.mover()
  if a.night.view(seat).hand != b.night.view(seat).hand { return true }
  a.computer_move() == b.computer_move()
}

// If a suspect would make the same move with either of two hands, then deciding on it leaves no
// trace of which they held, anywhere in the game, for a later decision to pick up.
pub fn deciding_gives_nothing_away(take a: Game, take b: Game) -> ProofOnly<Bool> {
  proved require differ_only_in_hands(a, b)
  claim result

  move = a.computer_move()
  if b.computer_move() != move { return proof_only(true) }

  // The proof goes by way of what that move alone would make of each night.
  var a_night = copy a.night, b_night = copy b.night
  a.play_computer()
  a_night.play(move) catch _ { return proof_only(false) }
  prove identical(a.night, a_night)
  b.play_computer()
  b_night.play(move) catch _ { return proof_only(false) }
  prove identical(b.night, b_night)

  // It's much quicker to prove for one kind of move at a time.
  prove night.differ_only_in_hands(a_night, b_night) by { cases move }
  proof_only(differ_only_in_hands(a, b))
}

// Once a computer suspect's offer of a pact is accepted, their next move answers the question, and
// isn't a clue about that partner.
pub fn a_computer_keeps_a_new_pact(take game: Game, partner: Seat) -> Bool {
  claim result

  game.night.play(:propose(partner)) catch _ { return true }
  game.night.play(:reply(true)) catch _ { return true }
  match game.computer_move() {
    :stay_silent | :confess => true
    :surrender(clue) => clue.about != partner
    :propose(_) | :reply(_) | :warn(_) | :blackmail(_, _) => false
  }
}

// Once a computer suspect is paid, their next move answers the question, and isn't a clue about the
// payer.
pub fn a_computer_keeps_a_new_silence(take game: Game, payer: Seat, price: Price) -> Bool {
  claim result

  game.night.play(:blackmail(payer, price)) catch _ { return true }
  game.night.play(:reply(true)) catch _ { return true }
  match game.computer_move() {
    :stay_silent | :confess => true
    :surrender(clue) => clue.about != payer
    :propose(_) | :reply(_) | :warn(_) | :blackmail(_, _) => false
  }
}

// A computer suspect who would pay a price would pay any lower one at that moment.
pub fn a_computer_would_pay_less(game: Game, target: Seat, price: Price, lower: Price) -> Bool {
  require lower <= price
  claim result

  var dear = copy game, cheap = copy game
  dear.night.play(:blackmail(target, price)) catch _ { return true }
  cheap.night.play(:blackmail(target, lower)) catch _ { return false }

  // The proof goes by way of the two differing only in the price, which makes nobody any safer.
  high = dear.night.scene
  low = cheap.night.scene
  prove identical(high, Scene { ..low, events: high.events, whisper: high.whisper })
  prove every seat: Seat { high.turns_left(seat) == low.turns_left(seat) }
  if high.is_safe(target) != low.is_safe(target) { return false }

  dear.computer_move() != :reply(true) or cheap.computer_move() == :reply(true)
}

pub fn Game.totals(self) -> List<Int> {
  claim result.size == @night.scene.board.standings.size
  claim every seat, total in result { total == owed_in_all(@night.scene, seat) }

  @night.scene.board.seats().map(seat => @night.scene.total(seat))
}

// Suspects who tie for the fewest days share the win.
pub fn is_winner(totals: [Int], seat: Seat) -> Bool {
  require seat < totals.size
  claim result == every other in totals { totals[seat] <= other }

  totals.min() == totals[seat]
}
