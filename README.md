# Who Cracks First

This is a game of nerve, played a line at a time in a terminal. You and two to five computer
suspects stole the pie, and each of you holds clues against the others. Inspector Crumb accuses you
one after another, and offers a deal to whoever will talk. After three pies, whoever has the fewest
days of washing dishes wins.

## Building and starting it
Run `stet build`, and then `tmp/main` to start a game. It takes three options:

- `--suspects N` seats 3 to 6 suspects, counting you. There are four by default.
- `--seed N` chooses the game. Every game prints its seed first, and the same seed and moves play
  out the same way again.
- `--no-blackmail` gives a simpler game, in which nobody can demand a price for their silence.

## An example
Run `tmp/main --suspects 3 --seed 10`, and press Enter after the rules. You're shown your clues, and
then you're the first to be accused. Here you blackmail Clem, and then inform on Elspeth. Type what
follows each `>`, which the game doesn't print.

```text
Crumb accused you. "I can tell by the elbows."
  Crumb licked his pencil: 2 days off for a clue, or 7 days for confessing.

           On file  Oath   Pact  Holds  Hush  Tonight  Total
  You      nothing  sworn  -         4     0        7      7
  Clem     nothing  sworn  -         4     0        7      7
  Elspeth  nothing  sworn  -         4     0        7      7

  Caught bluffing: nobody.
  Broke their word: nobody.

  s  stay silent
  c  confess, and close your case                 +7
  1  Clem's means (a borrowed ladder)             -2, gang +4
  2  Clem's opportunity (straw in the larder)     -2, gang +4
  3  Elspeth's motive (an empty bake-sale stall)  -2, gang +4
  4  Elspeth's means (a hollow hymn book)         -2, gang +4
  Or whisper first: pact Clem/Elspeth, or warn Clem/Elspeth
  Or whisper a price: blackmail Clem/Elspeth DAYS (1 to 6)
  Likely to pay, at most: Clem 3, Elspeth 2.
What do you do?
> blackmail Clem 3
  You leaned toward Clem: "Wash 3 days of my dishes, or I talk."
  Clem PAID you 3 days to keep quiet.

  s  stay silent
  c  confess, and close your case                 +7
  1  Clem's means (a borrowed ladder)             -2, gang +4, repay +6
  2  Clem's opportunity (straw in the larder)     -2, gang +4, repay +6
  3  Elspeth's motive (an empty bake-sale stall)  -2, gang +4
  4  Elspeth's means (a hollow hymn book)         -2, gang +4
What do you do?
> 3
  You CRACKED FIRST, and got 2 days off.
  Crumb filed Elspeth's motive (an empty bake-sale stall).
  The gang's price for that: 4 days.
  That freed Elspeth to talk.
```

## How to play
Each pie takes one night, which has three rounds of accusations and costs everybody 7 days to begin
with. You hold four clues, and none is about you. A motive, a means and an opportunity on file
convict a suspect, for 20 days. But a third of the deck is never dealt, so the case against you may
be impossible to complete. Suspects who tie for the fewest days share the win.

Type `table` to see the case files, `help` to read the rules, or `quit` to leave. Between nights,
`table` shows the night that has just ended.

### Answering Crumb
- Type `s` to stay silent.
- Type `c` to confess, for the plea that he names. It's 9 days, plus 1 for each clue on file against
  you, give or take 2. A confession closes your case, as a conviction does, so nobody can convict
  you after that.
- Type `1` to `4` to surrender that clue, for the 1 to 6 days off that he names. His offer tends to
  rise while nobody talks, and to fall when somebody does.

Everybody swears silence each night, and the gang charges 4 days for cracking. Whoever is betrayed
is freed from that oath, and answers next.

### Whispering
Before each answer, you may whisper once to another suspect. A name's first letter is enough, and so
are `p`, `w` and `b`. The computer suspects whisper too, and you reply to them with `yes` or `no`.

- `pact NAME` offers to keep quiet about each other tonight. Nobody can have two pacts at once, and
  breaking one costs 3 days.
- `warn NAME` threatens to hit back if they talk, though you may be bluffing. You can warn each
  suspect once a night, if their case is open.
- `blackmail NAME DAYS` asks them to wash 1 to 6 days of your dishes, or you'll talk. You can try it
  on each suspect once a night, if their case is open and they aren't your partner. You needn't hold
  anything on them.

### Hush money
Whoever you blackmail replies at once, and then you answer Crumb.

- If they refuse, any answer but a clue about them is a bluff.
- If they pay, those days move from you to them, in the Hush column. Your silence is then bought
  until the night ends, or until one of you informs on the other.
- If you inform on them first, twice the days move back, which the menu shows as `repay +6`, and
  it's remembered like a broken pact. If they inform on you first, you keep the days and may talk.

The menu's `Likely to pay` line is a guide to prices. Each figure is the highest price that the
suspect is likely to pay if you ask now. It's 0 if even 1 day is unlikely, as it is when they're
safe or you have no clues left. The guide uses only what you can see, so it's no promise, and you
can ask any price. Over 1,000 games at four seats, asking for the highest figure was paid 86% of the
time, and asking for a day more 26%.

### The computer suspects
They count the clues, and read your threats and silences, to estimate what you hold. They remember
betrayals, broken words and called bluffs from one night to the next, and the case files show the
last two. They pay more when they're close to conviction and think that you hold something, and less
if you've bluffed or broken your word.

A computer suspect who's safe neither confesses nor pays a blackmailer, though you may. A suspect is
safe when silence is sure to see them through. Count each other suspect's turns left tonight,
including the question now being put, but no more turns than they hold clues. Safe means that these
add up to fewer than the clues still needed for a conviction.

## What's proved
`stet prove --thorough` proves these of the game's own record of what happens, whatever the seed and
the moves. `stet prove --list-claims` gives the exact claims, and some smaller ones.

- **Convictions are fair.** A suspect is convicted only by their own confession or by all three
  kinds of clue, and a verdict never changes.
- **Deals are honored.** A clue takes off exactly the days offered, once, and only for its holder. A
  confession adds exactly the plea, and the gang charges just the prices above. Within a night, the
  offer changes after every answer.
- **Betrayal frees its victim.** They're freed from the oath and from any pact with the betrayer,
  and they answer next.
- **Nobody is forced.** The accused may always stay silent, a pact or a payment takes a yes, and a
  refused move changes nothing. Each whisper is allowed on just the terms above.
- **Hush money adds up to zero.** A yes moves exactly the price asked, and a blackmailer who informs
  on the payer while that payment stands repays exactly double, once.
- **Bluffs are called by the rules.** Each is recorded once, by the rules here and in NOTES.md.
  Nobody is caught bluffing for not informing on their partner.
- **The computer suspects don't cheat.** Each chooses a legal move. Given the same moves so far, it
  chooses the same one whatever the others hold or held.
- **The computer suspects are consistent.** One whose offer of a pact is accepted, or who is paid,
  doesn't inform on that suspect at the same question. One that would pay a price would pay any
  lower one at that moment. None pays somebody whom the game counts as having no clues, and none
  pays or confesses when the game counts it as safe.
- **The guide gives nothing away.** It names exactly the suspects whom you can blackmail, and
  changes nothing in the game. Given the same moves and your own hand, it's the same whatever the
  others hold.
- **The fewest days wins.** Each total is that suspect's days over all three nights, and a suspect
  counts as a winner exactly when nobody has fewer.

Three more things are checked as the game runs, and it would stop if one failed. Everybody moves
only in their turn, nobody pays for a silence that they've already bought, and a night is over
before the next begins.

## What's only tested
`stet test --thorough --scripts` runs the tests. These things are tested, and aren't proved:

- The game prints its story, menus, tables, guide and ending correctly, and never shows you another
  hand during a night. It reads what you type as the move that you meant.
- The right suspect is asked for each answer and reply, apart from the betrayed suspect above. Each
  night ends when it should, and a game always ends without a crash.
- A pie costs 7 days and a conviction 20, and each hand has four different clues.
- The record has the right events, apart from the warnings, demands and bluffs that are proved.
- The game counts clues and safe suspects correctly, and silence does see a safe suspect through.
- The computer suspects estimate, judge and remember as described, and sometimes pay or break their
  word. The guide's figures mostly come true.
- The deal, Crumb and each computer decision get different random numbers. The generator is trusted
  to keep one run of them from hinting at another.
- The example above runs as shown, and old seeds replay.

## Old seeds
This only matters if you kept a seed from an earlier version. The same seed and moves play as they
did before there was a guide to prices, or with `--no-blackmail`, as they did before there was
blackmail, until one of these five changes comes up:

1. A computer suspect who's safe neither pays nor confesses, and the guide shows 0 for them.
2. Making a pact with your betrayer excuses the warning that you gave them, for that answer.
3. Between nights, `table` shows the night that has just ended.
4. After a night, a suspect is at most 99% sure that you could hit back.
5. Three clues are listed as "your motive, means and opportunity", and "What do you do?" has a line
   of its own if it doesn't fit after a refusal.
