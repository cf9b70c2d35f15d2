import ./clues { Kind }
import ./helpers { circle_night, clue, dealt_night, keep_silent_to_the_end, keep_silent_until }

const narrator = Narrator { rivals: [:agatha, :basil] }

fn whole_story(scene: Scene) -> List<Text> {
  List.filled_by(scene.events.size, at => narrator.tell(scene, at)).flat_map(lines => copy lines)
}

test "no two clues are the same thing" {
  var seen = Set<Text>()
  for each in clues.deck(3).filter(each => each.about == 0) {
    seen.add(evidence.describe(each, none))
    for character in Character.all { seen.add(evidence.describe(each, character)) }
  }

  expect seen.size == 6 * (Character.all.size + 1)
}

test "a betrayal is told with its price, and only the first is a crack" {
  var night = circle_night()
  keep_silent_until(edit night, 0)
  first = days(night.scene.question.offer.leniency)
  night.play(:surrender(clue(1, :means)))
  second = days(night.scene.question.offer.leniency)
  night.play(:surrender(clue(0, :motive, :second)))

  story = whole_story(night.scene).join("\n")
  expect story.contains("""
    You CRACKED FIRST, and got {first} off.
      Crumb filed Agatha's means (a pie-sized knitting bag).
      The gang's price for that: 4 days.
      That freed Agatha to talk.

    Crumb wheeled on Agatha.
    """)
  expect story.contains(
    "Agatha TALKED, and got {second} off.\n  Crumb filed your motive (a skipped supper).\n\n"
  )
}

test "whispers are told with who said them to whom" {
  var scene = circle_night().scene
  scene.events = [
    :proposed(1, 0),
    :replied(0, 1, true),
    :replied(2, 1, false),
    :warned(2, 1),
    :backed_down(2, :warning),
  ]
  expect whole_story(scene) == [
    `  Agatha whispered to you: "I won't tell if you won't."`,
    "  You shook on a PACT with Agatha.",
    "  Basil pretended not to hear.",
    `  Basil hissed at Agatha: "Talk about me, and I'll talk about you."`,
    "  Basil had threatened to hit back, and the table noticed the bluff.",
  ]
}

test "a broken pact is told, and frees a victim who was under no oath" {
  var scene = circle_night().scene
  deal = board.Deal { informer: 1, clue: clue(2, :means), leniency: 2 }
  scene.events = [
    :betrayed(Betrayal { deal, forfeit: 3, was_victim_sworn: false, broke_pact: true }),
  ]
  expect whole_story(scene)[2..] == [
    "  So much for the pact.",
    "  The gang's price for that: 3 days.",
    "  That freed Basil to talk.",
  ]
}

test "blackmail is told with who asked whom, and for how much" {
  var scene = circle_night().scene
  scene.events = [
    :demanded(2, 0, 3),
    :paid(0, 2, 3),
    :demanded(0, 1, 1),
    :refused_to_pay(1),
    :backed_down(0, :demand),
  ]
  expect whole_story(scene) == [
    `  Basil leaned toward you: "Wash 3 days of my dishes, or I talk."`,
    "  You PAID Basil 3 days to keep quiet.",
    `  You leaned toward Agatha: "Wash 1 day of my dishes, or I talk."`,
    "  Agatha refused to pay.",
    "  You had threatened to talk, and the table noticed the bluff.",
  ]
}

test "a repayment is told after the gang's price" {
  var scene = circle_night().scene
  deal = board.Deal { informer: 2, clue: clue(0, :means), leniency: 2 }
  scene.events = [
    :betrayed(Betrayal { deal, forfeit: 4, was_victim_sworn: true, broke_pact: false, repaid: 6 }),
  ]
  expect whole_story(scene)[2..] == [
    "  The gang's price for that: 4 days.",
    "  Basil had been paid to keep quiet, and paid you back double: 6 days.",
    "  That freed you to talk.",
  ]
}

test "each round is headed once, and a conviction is announced" {
  var night = circle_night()
  for kind in Kind.all {
    keep_silent_until(edit night, 0)
    night.play(:surrender(clue(1, kind)))
  }

  story = whole_story(night.scene)
  expect story.count(line => line.starts_with("--- Round")) == 3
  expect story.has("  Motive, means and opportunity! Crumb CONVICTED Agatha: 20 days.")
}

test "Crumb doesn't repeat an accusation in a night" {
  var night = dealt_night(6, 1)
  keep_silent_to_the_end(edit night)
  everybody = Narrator { rivals: copy Character.all }
  story = List
    .filled_by(night.scene.events.size, at => everybody.tell(night.scene, at).join("\n"))
    .join("\n")
  expect accusations.count(line => story.contains(line)) == 18
}
