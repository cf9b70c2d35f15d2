// Tells what happens at the table, a line at a time.
import ./board
import ./cast { Character }
import ./clues { Clue, Seat }
import ./detective { Mood, Question }
import ./evidence
import ./game { player }
import ./scene { Betrayal, Event, Scene }

// Knows who sits where.
pub data Narrator { rivals: List<Character> }

const accusations: List<Text> = [
  "I can tell by the elbows.",
  "Nobody innocent owns that many buttons.",
  "I have a witness. I had a witness.",
  "My nose is never wrong twice in one evening.",
  "You look like somebody who has recently chewed.",
  "It's always the one I haven't just accused.",
  "Where were you on the night of tonight?",
  "The cat has told me everything.",
  "These footprints lead to... no, those are mine.",
  "I've drawn a diagram, and you're in it.",
  "Only the thief would sit in that chair.",
  "Don't deny it. Or do. Whichever is more suspicious.",
  "I deduced it in the bath.",
  "Your alibi is suspiciously true.",
  "I never forget a face. Have we met?",
  "You blinked. I have it written down.",
  "By elimination. I forget of what.",
  "This hair is yours. Or the doormat's.",
  "It came to me while I was locked in the larder.",
  "You're the last one I'd suspect, which is damning.",
  "I put it to you that... no, it's gone.",
  "I dusted for prints. It may have been icing sugar.",
  "The dog didn't bark. Do you have a dog?",
  "Through this glass you look enormously guilty.",
  "I've reconstructed the crime. It was delicious.",
  "And I never said it was a pie! Did I? Oh.",
  "Two and two make you.",
]

const goads: List<Text> = [
  "Well? Are you going to take that?",
  "Some friends you have. Anything to add?",
  "Ooh. I'd be furious, if I were you.",
  "I knew that already. Who else was there?",
  "Your turn, I believe.",
]

const silences: List<Text> = [
  "said nothing",
  "studied the ceiling, and said nothing",
  "swallowed, and said nothing",
  "brushed away a crumb, and said nothing",
  "met his eye, and said nothing",
]

table aside(mood: Mood) -> Str {
  :fresh   => "Crumb licked his pencil"
  :eager   => "Crumb raised the offer"
  :smug    => "Crumb lowered the offer"
  :muddled => "Crumb lost his notes"
}

pub fn days(count: Int) -> Text {
  proved require count >= 0  // Only a table may show a minus sign.

  count.with_noun("day")
}

fn Narrator.character(self, seat: Seat) -> Character? {
  if seat == player { none } else { @rivals[seat - 1] }
}

// Names a suspect at the start of a sentence.
pub fn Narrator.subject(self, seat: Seat) -> Text { @character(seat)?.title else "You" }

// Names a suspect anywhere else.
pub fn Narrator.object(self, seat: Seat) -> Text { @character(seat)?.title else "you" }

pub fn Narrator.possessive(self, seat: Seat) -> Text {
  if seat == player { "your" } else { "{@object(seat)}'s" }
}

pub fn Narrator.clue(self, clue: Clue) -> Text {
  "{@possessive(clue.about)} {clue.kind.name} ({evidence.describe(clue, @character(clue.about))})"
}

// Tells the scene's event at this position. It reads only the events up to there, so it's told the
// same however much has happened since.
pub fn Narrator.tell(self, scene: Scene, at: Size) -> List<Text> {
  earlier = scene.events[..at]
  variety = scene.past.sum(night => count_alike(night.events, scene.events[at]))
    + count_alike(earlier, scene.events[at])
  match scene.events[at] {
    :asked(question) => round_heading(earlier, question) + @question(question, variety)
    :kept_silent(question) => ["  {@subject(question.accused)} {pick(silences, variety)}."]
    :confessed(seat, plea) => ["  {@subject(seat)} CONFESSED, and got {days(plea)}. Case closed."]
    :betrayed(betrayal) => @betrayal(earlier, betrayal)
    :proposed(from, to) => [
      "  {@subject(from)} whispered to {@object(to)}: \"I won't tell if you won't.\"",
    ]
    :replied(from, to, true) => ["  {@subject(from)} shook on a PACT with {@object(to)}."]
    :replied(from, _, false) => ["  {@subject(from)} pretended not to hear."]
    :warned(from, to) => [
      "  {@subject(from)} hissed at {@object(to)}: \"Talk about me, and I'll talk about you.\"",
    ]
    :demanded(from, to, price) => [
      "  {@subject(from)} leaned toward {@object(to)}: "
        + "\"Wash {days(price)} of my dishes, or I talk.\"",
    ]
    :paid(from, to, price) => ["  {@subject(from)} PAID {@object(to)} {days(price)} to keep quiet."]
    :refused_to_pay(seat) => ["  {@subject(seat)} refused to pay."]
    :backed_down(seat, :warning) => [
      "  {@subject(seat)} had threatened to hit back, and the table noticed the bluff.",
    ]
    :backed_down(seat, :demand) => [
      "  {@subject(seat)} had threatened to talk, and the table noticed the bluff.",
    ]
    :convicted(seat) => [
      "  Motive, means and opportunity! Crumb CONVICTED {@object(seat)}: "
        + "{days(board.conviction_days)}.",
    ]
  }
}

// Events that draw on the same stock of lines take them in turn, so that none repeats soon.
fn count_alike(events: [Event], event: Event) -> Int {
  events.count(other => match (event, other) {
    (:asked(a), :asked(b)) => (a.betrayer is none) == (b.betrayer is none)
    (:kept_silent(_), :kept_silent(_)) => true
    else => false
  })
}

fn pick(lines: [Text], variety: Int) -> Text { lines[variety % lines.size] }

fn round_heading(earlier: [Event], question: Question) -> List<Text> {
  if earlier.any(event => event is :asked(asked) and asked.round == question.round) { return [] }
  ["", "--- Round {question.round} of {detective.rounds} ---"]
}

fn Narrator.question(self, question: Question, variety: Int) -> List<Text> {
  whom = @object(question.accused)
  opening = if question.betrayer is not none {
    "Crumb wheeled on {whom}. \"{pick(goads, variety)}\""
  } else if question.offer.plea is none {
    "Crumb accused {whom} again, and was reminded that he'd closed that case."
  } else {
    "Crumb accused {whom}. \"{pick(accusations, variety)}\""
  }

  plea = if question.offer.plea is some(count) { ", or {days(count)} for confessing" } else { "" }
  ["", opening, "  {aside(question.mood)}: {days(question.offer.leniency)} off for a clue{plea}."]
}

fn Narrator.betrayal(self, earlier: [Event], betrayal: Betrayal) -> List<Text> {
  deal = betrayal.deal
  verb = if earlier.any(event => event is :betrayed(_)) { "TALKED" } else { "CRACKED FIRST" }
  var lines: List<Text> = [
    "  {@subject(deal.informer)} {verb}, and got {days(deal.leniency)} off.",
    "  Crumb filed {@clue(deal.clue)}.",
  ]
  if betrayal.broke_pact { lines.push("  So much for the pact.") }
  if betrayal.forfeit > 0 {
    lines.push("  The gang's price for that: {days(betrayal.forfeit)}.")
  }

  if betrayal.repaid > 0 {
    lines.push(
      "  {@subject(deal.informer)} had been paid to keep quiet, "
        + "and paid {@object(deal.clue.about)} back double: {days(betrayal.repaid)}."
    )
  }

  if betrayal.was_victim_sworn or betrayal.broke_pact {
    lines.push("  That freed {@object(deal.clue.about)} to talk.")
  }

  lines
}
