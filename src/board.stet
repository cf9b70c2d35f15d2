// What everybody at the table knows about one pie theft: the clues that have been surrendered, who
// is convicted, and what each suspect owes. Nothing here is secret.
import ./clues { Clue, Headcount, Kind, Seat, max_suspects }

// All of these are days of washing dishes.
pub const chore_days = 7  // what the cook gives the whole household for a missing pie
pub const conviction_days = 20
pub const oath_forfeit = 4
pub const pact_forfeit = 3
pub const max_price = 6  // of a blackmailer's silence

pub type Leniency = Int where 1 <= it <= 6
pub type Plea = Int where 1 <= it < conviction_days
pub type Price = Int where 1 <= it <= max_price

pub type Verdict = unproven | confessed(Plea) | convicted

pub data Standing {
  verdict: Verdict = :unproven,
  is_sworn: Bool = true,  // still bound by the gang's oath of silence
  partner: Seat? = none,  // in a pact not to inform on each other
  forfeits: Int = 0,      // owed to the gang, and none of the detective's business
  hush: Int = 0,          // taken on through blackmail, less what was passed on

  // What each seat has paid for this suspect's silence, for as long as that payment stands.
  paid_by: [Price?; max_suspects] = [none; max_suspects],
}

pub data Deal { informer: Seat, clue: Clue, leniency: Leniency }

pub type Board { pub readonly standings: List<Standing>, pub readonly deals: List<Deal> = [] }
  // Whoever hasn't confessed is convicted exactly when the case against them is complete.
  claim every seat, standing in @standings {
    standing.verdict is :confessed(_)
      or (standing.verdict is :convicted) == is_complete(@deals, seat)
  }
  // A pact binds both sides, or neither.
  claim every seat, standing in @standings {
    if standing.partner is some(other) {
      other < @standings.size and @standings[other].partner == seat
    }
  }
  // No clue is paid for twice, and nor are two clues that prove the same point.
  claim every later in 0..@deals.size {
    every earlier in 0..later { not is_same_point(@deals[earlier].clue, @deals[later].clue) }
  }
  // Blackmail only moves days about.
  claim @standings.sum(standing => standing.hush) == 0

spec fn is_same_point(a: Clue, b: Clue) -> Bool { a.about == b.about and a.kind == b.kind }

pub spec fn is_surrendered(deals: [Deal], seat: Int, kind: Kind) -> Bool {
  any deal in deals { deal.clue.about == seat and deal.clue.kind == kind }
}

pub spec fn is_complete(deals: [Deal], seat: Int) -> Bool {
  is_surrendered(deals, seat, :motive)
    and is_surrendered(deals, seat, :means)
    and is_surrendered(deals, seat, :opportunity)
}

// A suspect's days, which Board.days is proved to return.
pub spec fn owed(board: Board, seat: Int) -> Int {
  standing = board.standings.get(seat) else return 0
  sentence = match standing.verdict {
    :unproven => 0
    :confessed(plea) => plea
    :convicted => conviction_days
  }

  earned = board.deals.sum(deal => if deal.informer == seat { Int(deal.leniency) } else { 0 })
  chore_days + sentence + standing.forfeits + standing.hush - earned
}

pub fn Board.new(headcount: Headcount) -> Board {
  Board { standings: List.filled(headcount, Standing {}) }
}

pub fn Board.headcount(self) -> Headcount { Headcount(@standings.size) }
pub fn Board.seats(self) -> List<Seat> { clues.seats(@headcount()) }

pub fn Board.has_on_file(self, seat: Seat, kind: Kind) -> Bool {
  claim result == is_surrendered(@deals, seat, kind)

  @deals.any(deal => deal.clue.about == seat and deal.clue.kind == kind)
}

// Returns the kinds of clue that the detective still needs to convict this suspect.
pub fn Board.missing(self, seat: Seat) -> List<Kind> {
  Kind.all.filter(kind => not @has_on_file(seat, kind))
}

pub fn Board.is_open(self, seat: Seat) -> Bool { @standings[seat].verdict is :unproven }

// The detective only pays for a clue that adds to an open case.
pub fn Board.wants(self, clue: Clue) -> Bool {
  claim result
    == (@standings[clue.about].verdict is :unproven
      and not is_surrendered(@deals, clue.about, clue.kind))

  @is_open(clue.about) and not @has_on_file(clue.about, clue.kind)
}

pub fn Board.sentence(self, seat: Seat) -> Int {
  match @standings[seat].verdict {
    :unproven => 0
    :confessed(plea) => plea
    :convicted => conviction_days
  }
}

pub fn Board.leniency(self, seat: Seat) -> Int {
  @deals.sum(deal => if deal.informer == seat { Int(deal.leniency) } else { 0 })
}

// There's no floor at zero, since that would cut a deal short.
pub fn Board.days(self, seat: Seat) -> Int {
  claim result == owed(self, seat)

  standing = @standings[seat]
  chore_days + @sentence(seat) + standing.forfeits + standing.hush - @leniency(seat)
}

// Returns what the gang would make this suspect pay for informing on that one now.
pub fn Board.forfeit(self, informer: Seat, victim: Seat) -> Int {
  claim result == match (@standings[informer].is_sworn, @standings[informer].partner == victim) {
    (false, false) => 0
    (false, true) => 3
    (true, false) => 4
    (true, true) => 7
  }

  for_oath = if @standings[informer].is_sworn { oath_forfeit } else { 0 }
  for_oath + if @are_partners(informer, victim) { pact_forfeit } else { 0 }
}

pub fn Board.has_pact(self, seat: Seat) -> Bool { @standings[seat].partner is not none }
pub fn Board.are_partners(self, a: Seat, b: Seat) -> Bool { @standings[a].partner == b }

pub fn Board.make_pact(edit self, a: Seat, b: Seat) {
  require a != b and not @has_pact(a) and not @has_pact(b)

  @standings[a].partner = b
  @standings[b].partner = a
}

pub fn Board.has_bought_silence(self, payer: Seat, blackmailer: Seat) -> Bool {
  @standings[blackmailer].paid_by[payer] is not none
}

// Says whether this suspect has given their word not to inform on that one.
pub fn Board.owes_silence(self, suspect: Seat, other: Seat) -> Bool {
  @are_partners(suspect, other) or @has_bought_silence(other, suspect)
}

// Returns what this suspect would have to pay that one back for informing on them now.
pub fn Board.repayment(self, informer: Seat, victim: Seat) -> Size {
  if @standings[informer].paid_by[victim] is some(price) { 2 * price } else { 0 }
}

pub fn Board.buy_silence(edit self, payer: Seat, blackmailer: Seat, price: Price) {
  require payer != blackmailer and not @has_bought_silence(payer, blackmailer)

  @standings[blackmailer].paid_by[payer] = price
  @pass_days(blackmailer, payer, price)
}

fn Board.pass_days(edit self, from: Seat, to: Seat, days: Int) {
  @standings[from].hush -= days
  @standings[to].hush += days
}

pub fn Board.confess(edit self, seat: Seat, plea: Plea) {
  require @is_open(seat)

  @standings[seat].verdict = :confessed(plea)
}

pub fn Board.surrender(edit self, deal: Deal) {
  proved require @wants(deal.clue)
  require deal.informer != deal.clue.about

  // A betrayal touches only its two suspects, and ends whatever bound them to each other.
  spec before = old self
  claim @deals == before.deals + [deal] and @standings.size == before.standings.size
  claim every seat, standing in @standings {
    was = before.standings[seat]
    is_informer = seat == deal.informer
    is_victim = seat == deal.clue.about
    other = if is_informer { deal.clue.about } else { deal.informer }
    repaid = 2 * (before.standings[deal.informer].paid_by[deal.clue.about] else 0)
    if is_informer or is_victim {
      not standing.is_sworn
        and standing.partner == (if was.partner == other { none } else { was.partner })
        and standing.hush == was.hush + (if is_informer { repaid } else { -repaid })
        and standing.forfeits
          == was.forfeits + (if is_informer { before.forfeit(deal.informer, other) } else { 0 })
        and (standing.verdict == was.verdict or (is_victim and standing.verdict is :convicted))
        and every payer: Seat {
          standing.paid_by[payer] == if payer == other { none } else { was.paid_by[payer] }
        }
    } else {
      standing == was
    }
  }

  informer = deal.informer
  victim = deal.clue.about

  // Neither owes the other any more silence, but only the informer has to repay.
  @pass_days(victim, informer, @repayment(informer, victim))
  @standings[informer].paid_by[victim] = none
  @standings[victim].paid_by[informer] = none

  @standings[informer].forfeits += @forfeit(informer, victim)
  @standings[informer].is_sworn = false
  @standings[victim].is_sworn = false
  if @are_partners(informer, victim) {
    @standings[informer].partner = none
    @standings[victim].partner = none
  }

  completes_case = Kind.all.all(kind => kind == deal.clue.kind or @has_on_file(victim, kind))
  @deals.push(deal)
  if completes_case { @standings[victim].verdict = :convicted }
}
