// Whether the guide to prices is worth acting on, for a player who reads it off the menu.
import ./helpers { finish_game, stonewall }
import ./screen
import ./story { Narrator }

data Figure { target: Seat, price: Int }

// Returns the figures in the order they're shown, or none at all if the menu has no guide.
fn read_guide(game: Game) -> List<Figure> {
  menu = screen.menu(Narrator { rivals: game.rivals }, game.player_view())
  guide = menu.filter_map(line => line.strip_prefix("  Likely to pay, at most: ")).first()
  entries = guide?.trim_suffix(".") else return []
  entries.split_text(", ").map(entry => {
    (name, some(digits)) = entry.cut(' ') else panic("no figure")
    at = game.rivals.find_where(rival => rival.title == name) else panic("no such suspect")
    Figure { target: at + 1, price: digits.to_int() else panic("not a number") }
  })
}

data Tally {
  games_with_demand: Int = 0,
  asked: Int = 0,
  paid: Int = 0,
  figures_by_night: [List<Int>; 3] = [[], [], []],
}

// The player never talks, and says no to everybody. At each accusation they first ask the suspect
// with the highest figure for that price plus the markup, if that's a price at all.
fn follow_guide(markup: Int) -> Tally {
  var tally = Tally {}
  for seed in 0..1000 {
    var game = Game.new(4, seed)
    asked_before = tally.asked
    finish_game(edit game, (edit now) => {
      if now.night.scene.whisper is :unused { tally.blackmail(edit now, markup) }
      stonewall(edit now)
    })

    if tally.asked > asked_before { tally.games_with_demand += 1 }
  }

  tally
}

fn Tally.blackmail(edit self, edit game: Game, markup: Int) {
  figures = read_guide(game)
  @figures_by_night[game.night.scene.past.size].append(figures.map(figure => figure.price))
  highest = figures.sorted_by(figure => -figure.price).first() else return
  price = Price.of(highest.price + markup) else return
  game.play(:blackmail(highest.target, price))
  game.play_computer()
  @asked += 1
  if game.night.scene.whisper == :price_paid(highest.target) { @paid += 1 }
}

fn mean(figures: [Int]) -> F64 { F64(figures.sum()) / F64(figures.size) }

test "the price shown can be asked in nine games in ten, and is paid two times in three" {
  set_time_limit(120s)
  tally = follow_guide(markup: 0)
  expect tally.games_with_demand >= 900 and 3 * tally.paid >= 2 * tally.asked
}

test "a day more is paid less than half the time, and the bluffs bring the figures down" {
  set_time_limit(120s)
  tally = follow_guide(markup: 1)
  expect 2 * tally.paid < tally.asked
  expect mean(tally.figures_by_night[2]) < mean(tally.figures_by_night[0])
}
