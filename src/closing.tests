import server/scenarios
import ./clues { Headcount }
import ./helpers { clue, random_night }
import ./main { output_of, quiet, typed }
import ./screen { narrator, view_after }

// Joins each line that was too long for the screen back together.
fn unwrapped(output: Str) -> Text { output.replace("\n    ", " ") }

// --- The reveal ---

test "the night closes with what was held against you, and the accounts" {
  var scene = view_after(Kind.all).scene
  scene.is_over = true
  scene.board.buy_silence(2, player, 3)
  views = [
    View { seat: 0, hand: [clue(2, :motive)], scene },
    View { seat: 1, hand: [clue(2, :means)], scene },
    View { seat: 2, hand: [clue(0, :means)], scene },
  ]

  // Basil hasn't seen six clues about himself, which count as four, or three about Agatha.
  expect night_closing(narrator, views)[2..] == [
    "  Agatha was holding nothing on you.",
    "  Basil was holding your means, and was 57% sure you could hit back.",
    "",
    "          Cook  Sentence  Gang  Leniency  Hush  Tonight  Total",
    "  You        7         0     4       -12    -3       -4     -4",
    "  Agatha     7        20     0         0     0       27     27",
    "  Basil      7         0     0         0     3       10     10",
  ]
}

test "whatever was held against you is listed as it would be spoken" {
  (kinds, wording): (List<Kind>, Text) = each(
    ([], "nothing on you"),
    ([:motive], "your motive"),
    ([:means], "your means"),
    ([:opportunity], "your opportunity"),
    ([:motive, :means], "your motive and means"),
    ([:motive, :opportunity], "your motive and opportunity"),
    ([:means, :opportunity], "your means and opportunity"),
    ([:motive, :means, :opportunity], "your motive, means and opportunity"),
  )
  var scene = view_after([]).scene, hand = kinds.reversed().map(kind => clue(player, kind))
  if each(true, false) and hand.first() is some(held) {
    hand.push(clue(player, held.kind, :second))
  }

  scene.is_over = true
  views = [View { seat: player, hand: [], scene }, View { seat: 1, hand, scene }]
  expect night_closing(narrator, views)[2].starts_with("  Agatha was holding {wording}, and was ")
}

test "the reveal lists three clues with a comma, and two without" with scenarios {
  output = unwrapped(output_of("--suspects 3 --seed 141", typed(["no", "s", "s", "s"])))
  expect output.contains("Agatha was holding your means and opportunity, and was ")
  expect output.contains("Clem was holding your motive, means and opportunity, and was 96% sure ")
}

test "all night, a hunch is the suspect's estimate to the nearest percent, but never above 99" (
  headcount: Headcount,
  seed: Int,
) {
  for step in random_night(headcount, seed) {
    night = step.before
    for seat in night.scene.board.seats()[1..].filter(each => night.scene.board.is_open(each)) {
      view = night.view(seat)
      told = hunch(view).words().filter_map(word => word.strip_suffix("%")?.to_int())
      percent = 100.0 * estimate.has_something_on(view, player, seat)
      expect told.size == 1
      expect if percent > 99.0 { told[0] == 99 } else { (F64(told[0]) - percent).abs() <= 0.5 }
    }
  }
}

test "Clem and Elspeth are 99% sure, and no more, that the player could hit back" with scenarios {
  output =
    output_of("--suspects 3 --seed 128", typed(["yes", "w Clem", "s", "w Elspeth", "s", "s"]))
  expect unwrapped(output).count(", and was 99% sure you could hit back.\n") == 2
}

// --- The ending ---

test "the ending names every winner" {
  expect ending(narrator, [9, 1, 20])[1] == "=== Agatha won, with 1 day of dishes ==="
  expect ending(narrator, [4, 4, 4])[1]
    == "=== You, Agatha and Basil won, with 4 days of dishes ==="
}

test "the parting words depend on whether the player won" {
  expect ending(narrator, [9, 1, 20])[2].starts_with("You have 9 days to think about it.")
  expect ending(narrator, [1, 1, 20])[2].starts_with("There's a pie cooling")
}

test "a player who loses is sent to the sink only if they have dishes to wash" {
  expect ending(narrator, [each(-2, 0), 9, -5])[1..] == [
    "=== Basil won, with 5 days off ===",
    "You have no dishes to wash, and it still wasn't enough.",
  ]
  expect ending(narrator, [1, 9, -5])[1..] == [
    "=== Basil won, with 5 days off ===",
    "You have 1 day to think about it. The sink is that way.",
  ]
}

test "a winning total below zero is announced as days off" with scenarios {
  (suspects, seed, result, own) = each(
    (3, 18, "Dudley won, with 4 days off", 61),
    (3, 683, "Dudley won, with 1 day off", 41),
    (4, 764, "Agatha and Clem won, with 3 days off", 41),
    (3, 309, "Dudley won, with 0 days of dishes", 61),
  )
  output = output_of("--no-blackmail --suspects {suspects} --seed {seed}", quiet)
  expect output.lines().last_items(2)
    == ["=== {result} ===", "You have {own} days to think about it. The sink is that way."]
}

test "the last table keeps its minus signs" with scenarios {
  output = output_of("--no-blackmail --suspects 3 --seed 18", quiet)
  expect output.contains(
    "\n  Dudley     7         0     4       -15       -4     -4\n\n=== Dudley won, "
  )
}

type Total = Int where -9 <= it <= 9  // Close to zero, so that ties and both signs are common.

test "whatever the totals, the ending gives them truly, and with no minus sign" (
  totals: [Total; 3],
) {
  [_, result, parting] = ending(narrator, totals.map(total => Int(total))) else panic("not 3 lines")
  expect not result.contains("-") and not parting.contains("-")

  announced = result.words().filter_map(word => word.to_int())
  is_time_off = result.ends_with(" off ===")
  expect is_time_off != result.ends_with(" of dishes ===")
  expect is_time_off == totals.any(total => total < 0)
  expect announced.size == 1
    and totals.min() == if is_time_off { -announced[0] } else { announced[0] }

  own = totals[player]
  has_lost = totals.any(total => total < own)
  expect parting.contains("no dishes to wash") == (has_lost and own <= 0)
  expect (parting.starts_with("You have {own} day") and parting.contains("sink"))
    == (has_lost and own > 0)
}
