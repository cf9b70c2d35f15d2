// The tables and menus that the player is shown.
import unicode
import unicode/wrapping
import ./board
import ./clues { Clue, Kind, Seat }
import ./game { player }
import ./guide { price_guide }
import ./scene { Event, Refusal, Scene, View }
import ./story { Narrator, days }

const width = 79
const prompt = "What do you do?"

// Breaks a line that's too long, and indents the rest of it a little further.
pub fn wrap(line: Str) -> List<Text> {
  if line.size <= width { return [line] }
  indent = " ".repeat(line.size - line.trim_start().size)
  rows = wrapping.at_spaces(line.trim_start(), F64(width - indent.size - 2), word => F64(word.size))
  List.filled_by(rows.size, at => indent + (if at == 0 { "" } else { "  " }) + rows[at])
}

pub fn pocket(narrator: Narrator, view: View) -> List<Text> {
  if view.hand.is_empty() { return ["Your pocket is empty."] }
  ["In your pocket you have:"] + view.hand.map(clue => "  {narrator.clue(clue)}")
}

pub fn case_files(narrator: Narrator, scene: Scene) -> List<Text> {
  var rows: List<List<Text>> = [["", "On file", "Oath", "Pact", "Holds"]]
  for seat, standing in scene.board.standings {
    rows.push([
      narrator.subject(seat),
      case_file(scene, seat),
      if standing.is_sworn { "sworn" } else { "free" },
      if standing.partner is some(partner) { narrator.object(partner) } else { "-" },
      "{scene.cards_left(seat)}",
    ])
  }

  files = with_days(rows, scene, left_columns: 4)
  if not scene.allows_blackmail { return files }

  bluffers = offenders(narrator, scene, (event, seat) => event.is_bluff(seat))
  cheats = offenders(narrator, scene, (event, seat) => event.is_broken_word(seat))
  record: List<Text> = ["  Caught bluffing: {bluffers}.", "  Broke their word: {cheats}."]
  files + [""] + bought_silences(narrator, scene) + record
}

pub fn accounts(narrator: Narrator, scene: Scene) -> List<Text> {
  var rows: List<List<Text>> = [["", "Cook", "Sentence", "Gang", "Leniency"]]
  for seat, standing in scene.board.standings {
    amounts = [
      board.chore_days,
      scene.board.sentence(seat),
      standing.forfeits,
      -scene.board.leniency(seat),
    ]
    rows.push([narrator.subject(seat)] + amounts.map(amount => "{amount}"))
  }

  with_days(rows, scene, left_columns: 1)
}

// Lays out a heading and a row for each seat, and ends them all with the columns of days owed.
fn with_days(take rows: List<List<Text>>, scene: Scene, left_columns: Size) -> List<Text> {
  if scene.allows_blackmail { rows[0].push("Hush") }
  rows[0].extend(["Tonight", "Total"])
  for seat, standing in scene.board.standings {
    if scene.allows_blackmail { rows[seat + 1].push("{standing.hush}") }
    rows[seat + 1].extend(["{scene.board.days(seat)}", "{scene.total(seat)}"])
  }

  alignments =
    List.filled_by(rows[0].size, at => if at < left_columns { unicode.Align.left } else { :right })
  indented(unicode.format_table(rows, alignments))
}

fn bought_silences(narrator: Narrator, scene: Scene) -> List<Text> {
  var lines = List<Text>()
  for blackmailer, standing in scene.board.standings {
    for payer in scene.board.seats() {
      price = standing.paid_by[payer] else continue
      whose = narrator.possessive(blackmailer)
      lines.push("  {narrator.subject(payer)} bought {whose} silence for {days(price)}.")
    }
  }

  lines
}

// Lists who has committed this offense in the game so far, and how often.
fn offenders(narrator: Narrator, scene: Scene, is_offense: fn(Event, Seat) -> Bool) -> Text {
  var entries = List<Text>()
  for seat in scene.board.seats() {
    count = scene.count_in_game(event => is_offense(event, seat))
    if count > 0 { entries.push("{narrator.object(seat)} {times(count)}") }
  }

  if entries.is_empty() { "nobody" } else { entries.join(", ") }
}

fn times(count: Int) -> Text {
  match count {
    1 => "once"
    2 => "twice"
    else => "{count} times"
  }
}

fn case_file(scene: Scene, seat: Seat) -> Text {
  on_file = Kind.all.filter(kind => scene.board.has_on_file(seat, kind))
  match scene.board.standings[seat].verdict {
    :confessed(_) => "CONFESSED"
    :convicted => "CONVICTED"
    :unproven if on_file.is_empty() => "nothing"
    :unproven => on_file.map(kind => kind.name).join(", ")
  }
}

fn indented(table_text: Str) -> List<Text> { table_text.lines().map(line => "  {line}") }

// Lists the player's moves, each with all that it would add to their days or take off.
pub fn menu(narrator: Narrator, view: View) -> List<Text> {
  asker = narrator.object(view.scene.question.accused)
  match view.scene.whisper {
    :pact_offered(_) => ["Do you make a pact with {asker}? (yes or no)"]
    :price_asked(_, price) => ["Do you pay {asker} {days(price)}? (yes or no)"]
    else => answers(narrator, view) + whispers(narrator, view) + [prompt]
  }
}

fn answers(narrator: Narrator, view: View) -> List<Text> {
  var rows: List<List<Text>> = [["s", "stay silent"]]
  if view.scene.question.offer.plea is some(plea) {
    rows.push(["c", "confess, and close your case", "+{plea}"])
  }

  for at, clue in view.hand {
    rows.push(["{at + 1}", narrator.clue(clue), terms(view, clue)])
  }

  indented(unicode.format_table(rows, [])).flat_map(row => fit_terms(row))
}

// If a row of the menu is too long, its last term goes below the others.
fn fit_terms(row: Str) -> List<Text> {
  if row.size <= width { return [row] }
  (rest, some(last)) = row.cut_last(',') else return [row]
  [rest, last.pad_start(rest.size)]
}

fn whispers(narrator: Narrator, view: View) -> List<Text> {
  to_court = view.targets(seat => :propose(seat))
  to_warn = view.targets(seat => :warn(seat))
  forecasts = price_guide(narrator.rivals, view)

  var choices = List<Text>(), lines = List<Text>()
  if not to_court.is_empty() { choices.push("pact {names(narrator, to_court)}") }
  if not to_warn.is_empty() { choices.push("warn {names(narrator, to_warn)}") }
  if not choices.is_empty() { lines.push("  Or whisper first: {choices.join(", or ")}") }

  if not forecasts.is_empty() {
    targets = names(narrator, forecasts.map(entry => entry.target))
    figures = forecasts.map(entry => "{narrator.object(entry.target)} {entry.price}").join(", ")
    lines.push("  Or whisper a price: blackmail {targets} DAYS (1 to {board.max_price})")
    lines.push("  Likely to pay, at most: {figures}.")
  }

  lines
}

fn names(narrator: Narrator, seats: [Seat]) -> Text {
  seats.map(seat => narrator.object(seat)).join("/")
}

fn terms(view: View, clue: Clue) -> Text {
  scene = view.scene
  if scene.refusal(view.hand, :surrender(clue)) is not none { return "no use now" }
  forfeit = scene.board.forfeit(player, clue.about)
  repayment = scene.board.repayment(player, clue.about)
  var text = "-{scene.question.offer.leniency}"
  if forfeit > 0 { text.add(", gang +{forfeit}") }
  if repayment > 0 { text.add(", repay +{repayment}") }
  if scene.board.missing(clue.about).size == 1 { text.add(", CONVICTS") }
  text
}

// Explains a refused move. The prompt goes below if it doesn't fit, since `wrap` would split it.
pub fn ask_again(refusal: Refusal) -> List<Text> {
  line = "{explain(refusal)} {prompt}"
  if line.size <= width { [line] } else { [explain(refusal), prompt] }
}

table explain(refusal: Refusal) -> Str {
  :night_is_over       => "Crumb has gone home."
  :nothing_to_confess  => "Your case is closed, so there's nothing left to confess."
  :not_in_hand         => "You don't hold that clue."
  :case_is_closed      => "That case is closed, so no clue can add to it."
  :already_on_file     => "Crumb has that on file already, and won't pay for it twice."
  :reply_first         => "Say yes or no to the pact first."
  :nothing_proposed    => "Nobody has offered you a pact."
  :no_such_suspect     => "Name one of the other suspects."
  :already_whispered   => "Crumb is looking at you, so there's no time for another whisper."
  :already_in_pact     => "You have a pact already."
  :already_warned      => "You've warned them already."
  :other_is_in_pact    => "They have a pact already."
  :pay_or_refuse_first => "Say yes or no to the price first."
  :no_blackmail        => "There's no blackmail in this game."
  :other_is_partner    => "You can't blackmail your partner."
  :already_blackmailed => "You've tried that on them already tonight."
}
