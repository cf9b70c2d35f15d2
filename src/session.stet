// Runs a game at the terminal: tells the story, and asks the player for their moves.
import io
import ./closing
import ./clues { Headcount }
import ./command { Command, Quit }
import ./game { Game, player }
import ./opening
import ./screen
import ./story { Narrator }

type Session { game: Game, narrator: Narrator, input: io.Reader }

pub fn run(headcount: Headcount, seed: Int, allows_blackmail: Bool) {
  game = Game.new(headcount, seed, allows_blackmail)
  var session = Session { narrator: Narrator { rivals: game.rivals }, game, input: io.stdin() }
  say(["WHO CRACKS FIRST (game {seed})", ""])
  session.play() catch Quit(_) { say(["You slipped out through the scullery window."]) }
}

fn say(lines: [Text]) {
  for line in lines {
    for row in screen.wrap(line) { Console.print(row) }
  }
}

fn Session.play(edit self) {
  // The winners are named once, from the totals of the whole game when its third night is over.
  claim if succeeds {
    @game.night.scene.is_over
      and @game.night.scene.past.size == 2
      and closing.ending.calls.size == 1
      and every closing.ending(_, totals) returned _ { totals == @game.totals() }
  }

  say(opening.rules(@game.night.scene.allows_blackmail) + [""] + opening.introductions(@narrator))
  @pause()
  loop {
    @play_night()
    if @game.is_over() { break }
    @pause()  // This comes first, so that `table` shows the night that has just ended.
    @game.start_next_night()
  }

  say(closing.ending(@narrator, @game.totals()))
}

// Waits, so that what's on the screen can be read before the night scrolls it away.
fn Session.pause(edit self) {
  say(["", "Press Enter to go on."])
  while @read_command() is :show_table | :help { say(["", "Press Enter to go on."]) }
}

fn Session.play_night(edit self) {
  say(opening.night_opening(@narrator, @game.player_view()))
  var told = 0
  loop {
    for at in told..@game.night.scene.events.size { say(@narrator.tell(@game.night.scene, at)) }
    told = @game.night.scene.events.size
    if @game.night.scene.is_over { break }
    if @game.night.scene.mover() == player { @take_turn() } else { @game.play_computer() }
  }

  say(closing.night_closing(@narrator, @game.showdown()))
}

// Asks until the player makes a legal move.
fn Session.take_turn(edit self) {
  // However often the menu and its guide are shown, the move is made in the game as it stood.
  claim before Game.play(game, _) { identical(game, old @game) }

  view = @game.player_view()
  menu = [""] + screen.menu(@narrator, view)
  match view.scene.whisper {
    :unused => say([""] + screen.case_files(@narrator, view.scene))

    // A yes-or-no question doesn't list the player's clues, as the menu of answers does. What a
    // silence is worth depends on the case files too.
    :pact_offered(_) => say([""] + screen.pocket(@narrator, view))
    :price_asked(_, _) => {
      say([""] + screen.case_files(@narrator, view.scene))
      say([""] + screen.pocket(@narrator, view))
    }

    // The player has just whispered, and saw the case files before that.
    :pact_made(_) | :price_paid(_) | :price_refused(_) | :spent => {}
  }

  say(menu)
  loop {
    match @read_command() {
      :move(move) => {
        @game.play(move) catch refusal {
          say(screen.ask_again(refusal))
          continue
        }

        return
      }
      :show_table | :help | :blank => say(menu)
      :unknown => say(["That's not one of your choices. Press Enter to see them, or type help."])
    }
  }
}

// Carries out the commands that work at any time, and returns whatever was typed.
fn Session.read_command(edit self) -> Command {
  line = @input.read_line() else fail Quit {}
  typed = command.parse(line, @game.player_view(), @game.rivals)
  match typed {
    :help => say(opening.rules(@game.night.scene.allows_blackmail))
    :show_table => say(screen.case_files(@narrator, @game.night.scene))
    :move(_) | :blank | :unknown => {}
  }

  typed
}
