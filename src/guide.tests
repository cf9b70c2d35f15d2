// The guide to prices. Its figure for a safe suspect is tested in safety.tests.
import server/scenarios
import ./board { Deal }
import ./clues { Headcount, Kind }
import ./computer { likely_price, would_pay }
import ./helpers { cheating, clue, finish_game, movers_view, play_night, random_move, stonewall }
import ./main { Line, after_first_menu, anything, output_of, quiet, typed }
import ./night { night_with_history }
import ./scene { Event }
import ./screen { narrator, view_after }
import ./story { Narrator }

const guide_opening = "  Likely to pay, at most: "

pub fn guides(output: Str) -> List<Str> {
  output.lines().filter(line => line.starts_with(guide_opening))
}

// --- When it is shown, and whom it names ---

test "the guide comes under the offer of blackmail, and is the same when it's shown again"
    with scenarios {
  output = output_of("--suspects 3 --seed 10", typed(["", "table", "help"]))
  menu_ending = """
    DAYS (1 to 6)
      Likely to pay, at most: Clem 3, Elspeth 2.
    What do you do?
    """
  expect output.count("\n  Or whisper a price: blackmail Clem/Elspeth {menu_ending}\n") == 4
  expect guides(output).size == 4
}

test "once Clem has paid, there's no guide until the next accusation, and he isn't in it"
    with scenarios {
  rest = after_first_menu(output_of("--suspects 3 --seed 10", typed(["b c 1", "s", "no", "no"])))
  (meanwhile, some(accusation)) = rest.cut_text("Crumb accused you.") else panic("not accused")
  expect meanwhile.contains("Clem PAID you 1 day") and meanwhile.count("(yes or no)") == 2
  expect not meanwhile.contains("Or whisper a price") and guides(meanwhile).is_empty()
  expect guides(accusation) == ["  Likely to pay, at most: Elspeth 2."]
}

test "at six seats, the guide names all five suspects on one line" with scenarios {
  output = output_of("--suspects 6 --seed 1", "\n" + "no\n".repeat(9))
  expect guides(output)
    == ["  Likely to pay, at most: Agatha 2, Basil 2, Clem 2, Dudley 2, Elspeth 2."]
}

test "whatever is typed, there's a guide just under each offer of blackmail, to the same suspects" (
  suspects: Headcount,
  seed: Int,
  lines: List<Line>,
) with scenarios {
  input = anything(lines) + quiet
  output = output_of("--suspects {suspects} --seed {seed}", input)
  rows = output.lines()
  expect guides(output).size == output.count("Or whisper a price")
  for at, row in rows {
    offer = row.strip_prefix("  Or whisper a price: blackmail ") else continue
    figures = rows[at + 1].strip_prefix(guide_opening)?.strip_suffix(".") else panic("no guide")
    entries = figures.split_text(", ").list()
    expect entries.map(entry => entry.cut(' ').0).join("/") == offer.cut(' ').0
    expect entries.all(entry => entry.cut(' ').1?.to_int() is some(0..=6))
  }
}

// --- What its figures follow ---

// Returns what seat 0 can expect from seat 1, on a night with this history.
fn forecast(who: Character, last_night: [Event] = [], on_file: [Kind] = []) -> Int {
  likely_price(night_with_history(1, last_night, on_file).view(0), 1, who)
}

test "the likely price follows the target's nerve and danger, and the blackmailer's record" {
  usual = forecast(:clem)
  expect usual > forecast(:dudley)
  expect forecast(:clem, on_file: [:motive, :means]) > usual
  expect forecast(:clem, [:backed_down(0, :demand)]) < usual
  expect forecast(:clem, [cheating()]) < usual
}

test "the guide gives 0 for everybody once the player has no clues left" {
  var view = view_after([:motive, :means])
  for kind in [Kind.motive, :means] {
    view.scene.board.surrender(Deal { informer: player, clue: clue(2, kind), leniency: 1 })
  }

  view.hand = []
  expect screen.menu(narrator, view).has("  Likely to pay, at most: Agatha 0, Basil 0.")
}

// --- Whether it's worth acting on ---

test "whoever is asked, at any table, the likely price is mostly paid, and a day more isn't" {
  headcount: Headcount = each(3, 4, 5, 6)
  who = each(Character.all)
  var paid = List<Bool>(), paid_more = List<Bool>()
  for seed in 0..30 {
    _ = play_night(headcount, seed, (night, edit rng) => {
      view = movers_view(night)
      move = random_move(view, edit rng)
      if move is :blackmail(target, _) {
        price = likely_price(view, target, who)
        whims = rng.below(1_000_000)
        if price > 0 { paid.push(would_pay(night, target, price, who, whims)) }
        if price < 6 {
          paid_more.push(would_pay(night, target, price + 1, who, whims))
        }
      }

      move
    })
  }

  expect paid.size >= 30 and 3 * paid.count(is_paid => is_paid) >= 2 * paid.size
  expect 2 * paid_more.count(is_paid => is_paid) < paid_more.size
}

data Figure { target: Seat, price: Int }

// Returns the figures in the order they're shown, or none at all if the menu has no guide.
fn read_guide(game: Game) -> List<Figure> {
  menu = screen.menu(Narrator { rivals: game.rivals }, game.player_view())
  guide = menu.filter_map(line => line.strip_prefix(guide_opening)).first()
  entries = guide?.trim_suffix(".") else return []
  entries.split_text(", ").map(entry => {
    (name, some(digits)) = entry.cut(' ') else panic("no figure")
    at = game.rivals.find_where(rival => rival.title == name) else panic("no such suspect")
    Figure { target: at + 1, price: digits.to_int() else panic("not a number") }
  })
}

data Tally {
  games_with_demand: Int = 0,
  asked: Int = 0,
  paid: Int = 0,
  figures_by_night: [List<Int>; 3] = [[], [], []],
}

// The player never talks, and says no to everybody. At each accusation they first ask the suspect
// with the highest figure for that price plus the markup, if that's a price at all.
fn follow_guide(markup: Int) -> Tally {
  var tally = Tally {}
  for seed in 0..1000 {
    var game = Game.new(4, seed)
    asked_before = tally.asked
    finish_game(edit game, (edit now) => {
      if now.night.scene.whisper is :unused { tally.blackmail(edit now, markup) }
      stonewall(edit now)
    })

    if tally.asked > asked_before { tally.games_with_demand += 1 }
  }

  tally
}

fn Tally.blackmail(edit self, edit game: Game, markup: Int) {
  figures = read_guide(game)
  @figures_by_night[game.night.scene.past.size].append(figures.map(figure => figure.price))
  highest = figures.sorted_by(figure => -figure.price).first() else return
  price = Price.of(highest.price + markup) else return
  game.play(:blackmail(highest.target, price))
  game.play_computer()
  @asked += 1
  if game.night.scene.whisper == :price_paid(highest.target) { @paid += 1 }
}

fn mean(figures: [Int]) -> F64 { F64(figures.sum()) / F64(figures.size) }

test "the price shown can be asked in nine games in ten, and is paid two times in three" {
  set_time_limit(120s)
  tally = follow_guide(markup: 0)
  expect tally.games_with_demand >= 900 and 3 * tally.paid >= 2 * tally.asked
}

test "a day more is paid less than half the time, and the bluffs bring the figures down" {
  set_time_limit(120s)
  tally = follow_guide(markup: 1)
  expect 2 * tally.paid < tally.asked
  expect mean(tally.figures_by_night[2]) < mean(tally.figures_by_night[0])
}
