import ./board { Deal }
import ./detective { Offer }
import ./helpers { circle_night, clue, keep_silent_until }
import ./scene { Betrayal, PastNight }

pub const narrator = Narrator { rivals: [:agatha, :basil] }

// The player has already sold these clues about Agatha, for 4 days each, and is offered 2 more.
pub fn view_after(told: [Kind]) -> View {
  var view = circle_night().view(player)
  view.scene.question.accused = player
  view.scene.question.offer = Offer { leniency: 2, plea: 5 }
  for kind in told {
    view.scene.board.surrender(Deal { informer: player, clue: clue(1, kind), leniency: 4 })
    view.hand.retain(held => held != clue(1, kind))
  }

  view
}

test "the case files show what's known, and nobody's clues" {
  expect case_files(narrator, view_after([:motive, :means]).scene) == [
    "          On file        Oath   Pact  Holds  Hush  Tonight  Total",
    "  You     nothing        free   -         2     0        3      3",
    "  Agatha  motive, means  free   -         4     0        7      7",
    "  Basil   nothing        sworn  -         4     0        7      7",
    "",
    "  Caught bluffing: nobody.",
    "  Broke their word: nobody.",
  ]
}

test "the menu prices every move" {
  expect menu(narrator, view_after([])) == [
    "  s  stay silent",
    "  c  confess, and close your case                  +5",
    "  1  Agatha's motive (a feud with the cook)        -2, gang +4",
    "  2  Agatha's means (a pie-sized knitting bag)     -2, gang +4",
    "  3  Agatha's opportunity (a nap that nobody saw)  -2, gang +4",
    "  4  Basil's motive (a refused pay rise)           -2, gang +4",
    "  Or whisper first: pact Agatha/Basil, or warn Agatha/Basil",
    "  Or whisper a price: blackmail Agatha/Basil DAYS (1 to 6)",
    "  Likely to pay, at most: Agatha 3, Basil 2.",
    "What do you do?",
  ]
}

test "the menu says which clue would convict, and which is no use" {
  var view = view_after([:motive, :means])
  view.scene.board.confess(2, 5)
  expect menu(narrator, view)[2..4] == [
    "  1  Agatha's opportunity (a nap that nobody saw)  -2, CONVICTS",
    "  2  Basil's motive (a refused pay rise)           no use now",
  ]
}

test "a long line is broken, and keeps its indent" {
  expect wrap("  " + "pie ".repeat(20)) == ["  " + "pie ".repeat(19).trim(), "    pie"]
}

test "after any refusal, the question is whole: beside the reason if it fits, and else below it" {
  refusal = each(Refusal.all)
  reason = explain(refusal)
  separator = if "{reason} What do you do?".size <= 79 { " " } else { "\n" }
  expect ask_again(refusal).flat_map(line => wrap(line)).join("\n")
    == "{reason}{separator}What do you do?"
}

test "the menu shows what breaking a pact would add" {
  var view = view_after([])
  view.scene.board.make_pact(player, 2)
  expect menu(narrator, view)[5].ends_with("-2, gang +7")
  expect case_files(narrator, view.scene)[1].contains("sworn  Basil")
}

test "the case files show a confession, and keep tonight's days apart from the total" {
  var scene = view_after([]).scene
  scene.past = [PastNight { board: view_after(Kind.all).scene.board, events: [] }]
  scene.board.confess(1, 9)
  expect case_files(narrator, scene)[2]
    == "  Agatha  CONFESSED  sworn  -         4     0       16     43"
}

test "the menu offers no warning to a closed case" {
  var view = view_after([])
  view.scene.board.confess(1, 9)
  expect menu(narrator, view).has("  Or whisper first: pact Agatha/Basil, or warn Basil")
}

test "the menu says who is offering a pact" {
  var night = circle_night()
  keep_silent_until(edit night, 2)
  night.play(:propose(player))
  expect menu(narrator, night.view(player)) == ["Do you make a pact with Basil? (yes or no)"]
}

test "the case files show whose silence is bought, and each suspect's record over the game" {
  var scene = view_after([]).scene
  scene.board.buy_silence(1, player, 3)
  scene.board.buy_silence(player, 2, 1)
  scene.board.buy_silence(1, 2, 6)

  // One clue that breaks both a pact and a bought silence counts once, and the oath not at all.
  deal = Deal { informer: 2, clue: clue(1, :means), leniency: 2 }
  plain = Betrayal { deal, forfeit: 4, was_victim_sworn: true, broke_pact: false }
  events: List<Event> = [
    :backed_down(0, :warning),
    :backed_down(1, :demand),
    :backed_down(1, :warning),
    :betrayed(plain),
    :betrayed(Betrayal { ..plain, broke_pact: true, repaid: 2 }),
  ]
  scene.past = [PastNight { board: board.Board.new(3), events }]
  scene.events.extend([:backed_down(1, :demand), :betrayed(Betrayal { ..plain, repaid: 2 })])
  expect case_files(narrator, scene) == [
    "          On file  Oath   Pact  Holds  Hush  Tonight  Total",
    "  You     nothing  sworn  -         4    -2        5     12",
    "  Agatha  nothing  sworn  -         4     9       16     23",
    "  Basil   nothing  sworn  -         4    -7        0      7",
    "",
    "  Agatha bought your silence for 3 days.",
    "  You bought Basil's silence for 1 day.",
    "  Agatha bought Basil's silence for 6 days.",
    "  Caught bluffing: you once, Agatha 3 times.",
    "  Broke their word: Basil twice.",
  ]
}

test "the menu offers no blackmail of a partner or a closed case" {
  var view = view_after([])
  view.scene.board.make_pact(player, 1)
  expect menu(narrator, view).has("  Or whisper a price: blackmail Basil DAYS (1 to 6)")
  view.scene.board.confess(2, 9)
  expect not menu(narrator, view).any(line => line.contains("blackmail") or line.contains("Likely"))
}

test "the menu says who is asking for how much" {
  var night = circle_night()
  keep_silent_until(edit night, 2)
  night.play(:blackmail(player, 3))
  expect menu(narrator, night.view(player)) == ["Do you pay Basil 3 days? (yes or no)"]
}

test "the longest clue, with every term at its longest, fits the screen" {
  var view = view_after([])
  view.hand = [clue(1, :opportunity, :second)]
  for kind in [Kind.motive, :means] {
    view.scene.board.surrender(Deal { informer: 2, clue: clue(1, kind), leniency: 1 })
  }

  view.scene.board.buy_silence(1, player, 6)
  lines = menu(Narrator { rivals: [:elspeth, :basil] }, view)
  expect lines.all(line => line.size <= 79)
  expect lines[2..4] == [
    "  1  Elspeth's opportunity (a bicycle at the back door)  -2, gang +4, repay +12",
    "                                                                       CONVICTS",
  ]
}
