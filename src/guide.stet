// The guide to prices: whom the player can blackmail, and what each is likely to pay.
import ./board { Price }
import ./cast { Character }
import ./clues { Seat }
import ./computer
import ./game { Game, player }
import ./scene { View }

pub data Forecast { target: Seat, price: Int }

// Lists the suspects whom the player can blackmail now, each with the most they're likely to pay.
pub fn price_guide(rivals: [Character], view: View) -> List<Forecast> uses nothing {
  claim every entry in result { 0 <= entry.price <= 6 }
  claim every entry in result { entry.price == 0 or view.scene.cards_left(view.seat) != 0 }
  claim every entry in result { entry.price == 0 or not view.scene.is_safe(entry.target) }

  // Whether a demand is allowed doesn't depend on its price.
  targets = view.targets(seat => :blackmail(seat, board.max_price))
  targets.map(target => Forecast {
    target,
    price: computer.likely_price(view, target, rivals[target - 1]),
  })
}

// The guide names a suspect exactly when the player's demand of them would be allowed, at any
// price.
pub fn the_guide_names_just_the_targets(take game: Game, target: Seat, price: Price) -> Bool {
  require game.night.scene.mover() == player
  claim result

  guide = price_guide(game.rivals, game.player_view())
  is_named = guide.any(entry => entry.target == target)
  game.play(:blackmail(target, price)) catch _ { return not is_named }
  is_named
}

// Whatever the others hold, and whatever the seed, the guide is the same.
pub fn the_guide_gives_nothing_away(a: Game, b: Game, rivals: [Character]) -> Bool {
  proved require identical(a.night.scene, b.night.scene)
  claim result

  if a.player_view().hand != b.player_view().hand { return true }
  price_guide(rivals, a.player_view()) == price_guide(rivals, b.player_view())
}
