// What the player is told before play begins: the rules, the cast, and each night's pie.
import ./board
import ./cast
import ./clues
import ./game { nights }
import ./scene { View }
import ./screen { pocket }
import ./story { Narrator, days }

const pies: [Str; nights] = ["gooseberry pie", "treacle pie", "prize-winning pork pie"]

pub fn rules(allows_blackmail: Bool) -> List<Text> {
  basics = """
    All of you stole the pie, and Inspector Crumb accuses you one after another.
    After {nights} pies, whoever has the fewest days of washing dishes wins.

    You hold {clues.hand_size} clues about the others, and they hold some about you. If a
    motive, a means and an opportunity are all surrendered against you, you're
    convicted: {board.conviction_days} days. Some clues were never dealt, so you may be quite safe.

    When you're accused, you can stay silent, confess for a shorter sentence, or
    surrender a clue for days off. Crumb's offer rises while nobody talks.

    You've all sworn to keep quiet, and the gang charges {board.oath_forfeit} days for cracking.
    But whoever is betrayed is freed from the oath, and gets to answer at once.

    Before you answer, you can whisper once. "pact NAME" offers to keep quiet
    about each other tonight. Breaking a pact costs {board.pact_forfeit} days, and is remembered.
    "warn NAME" threatens to hit back. You may bluff, but that's remembered too.
    """
  blackmail = """
    "blackmail NAME DAYS" is a whisper too: they wash 1 to {board.max_price} days of your dishes,
    or you talk. You can try it on each suspect once a night, but not on a partner,
    and you needn't hold anything. If they refuse, answer with a clue about them,
    or it's a bluff. If they pay, those days are theirs, in the Hush column. Inform
    on them after that, and you pay back double, unless they informed on you first.

    "Likely to pay", in the menu, is the most that each suspect will probably pay
    if you ask now, or 0 if even 1 day is unlikely. It's a guide, not a promise,
    and you can still ask any price.
    """
  commands = "At any time you can type: table, help or quit."
  text = if allows_blackmail { "{basics}\n\n{blackmail}" } else { basics }
  "{text}\n\n{commands}".lines().map(line => copy line)
}

pub fn introductions(narrator: Narrator) -> List<Text> {
  ["You are the lodger. With you at the kitchen table are:"]
    + narrator.rivals.map(rival => "  {rival.title}, {cast.sketch(rival)}.")
}

pub fn night_opening(narrator: Narrator, view: View) -> List<Text> {
  night = view.scene.past.size
  [
    "",
    "=== Night {night + 1} of {nights}: the {pies[night]} ===",
    "The cook gives everybody {days(board.chore_days)} of dishes, and sends for the police.",
    "You all swear to say nothing.",
  ] + pocket(narrator, view)
}
