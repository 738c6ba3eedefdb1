// Finds which contracts renew which, so that a gap or an overlap between them moves no revenue.
import ./calendar { Day, Span }
import ./contracts { Contract, Money, Price }

// The most days that may lie between a contract and its renewal, or that the two may share.
pub type Grace = Int where it >= 0

// A part of a contract's value that a renewal takes over on the day that it starts.
pub data Handover { renewal: Frozen<Contract>, amount: Price }

fn Handover.day(self) -> Day { @renewal.term.first }

// A contract, with what its renewals take over. Several may renew one, and one may renew several.
pub type Holding {
  pub readonly contract: Frozen<Contract>,
  handovers: List<Handover>,
  not_renewed: Price,
  has_named_renewal: Bool = false,
  renewal_start: Day? = none,  // the earliest start of a contract that renews it
}
  claim @handovers.sum(handover => handover.amount) + @not_renewed == @contract.final_value()

fn Holding.new(take contract: Contract) -> Holding {
  not_renewed = contract.final_value()
  Holding { contract: Frozen.of(contract), handovers: [], not_renewed }
}

// What's renewed late still counts here until the renewal starts. Account takes off any overlap.
pub fn Holding.value_on(self, day: Day) -> Money {
  // Looking through a renewal never makes a contract worth more than it was.
  claim 0 <= result <= @contract.value_on(min(day, @contract.term.last))

  // It counts in full until it ends. After that, what's renewed still does.
  claim if day <= @contract.term.last { result == @contract.value_on(day) }
  claim if day > @contract.term.last {
    result
      == @contract.final_value()
        - @not_renewed
        - @handovers.sum(handover => if handover.renewal.term.first <= day {
          handover.amount
        } else {
          0
        })
  }

  // Of a contract and its only renewal, the smaller counts in a gap.
  claim every renewal: Contract {
    if @is_renewed_only_by(renewal) {
      result
        == if @contract.term.last < day < renewal.term.first {
          min(@contract.final_value(), renewal.value_on(renewal.term.first))
        } else {
          @contract.value_on(day)
        }
    }
  }

  if day <= @contract.term.last { return @contract.value_on(day) }
  @handovers.sum(handover => if day < handover.day() { handover.amount } else { 0 })
}

// Holds if the renewal has taken over all that it can of this contract, and no other has any of it.
pub spec fn Holding.is_renewed_only_by(self, renewal: Contract) -> Bool {
  @handovers is [only]
    and identical(only.renewal.value, renewal)
    and only.amount == min(@contract.final_value(), renewal.value_on(renewal.term.first))
}

// Hands over as much as is left and the successor has room for, and returns the amount.
fn Holding.hand_over(edit self, successor: Successor) -> Price {
  amount = min(@not_renewed, successor.room)
  start = successor.contract.term.first
  @renewal_start = min(@renewal_start else start, start)
  @not_renewed -= amount
  @handovers.push(Handover { renewal: successor.contract, amount })
  amount
}

// What a named renewal leaves over is a reduction, so no other is looked for.
fn Holding.is_settled(self) -> Bool {
  not @handovers.is_empty() and (@not_renewed == 0 or @has_named_renewal)
}

// A contract in its role as a possible renewal.
type Successor {
  contract: Frozen<Contract>,
  room: Price,                     // the part of its value that replaces nothing yet
  predecessor_start: Day? = none,  // the latest start of a contract that it renews
}
  claim if @predecessor_start is none { @room == @contract.value_on(@contract.term.first) }

fn Successor.new(take contract: Frozen<Contract>) -> Successor {
  room = contract.value_on(contract.term.first)
  Successor { contract, room }
}

fn Successor.is_free(self) -> Bool { @predecessor_start is none }

fn Successor.is_settled(self) -> Bool { not @is_free() and @room == 0 }

fn Successor.take_over(edit self, amount: Price, start: Day) {
  @room -= amount
  @predecessor_start = max(@predecessor_start else start, start)
}

// A renewal that the file names. Both fields are positions in a customer's list of contracts.
pub data Link { replaced: Int, renewal: Int }

// A renewal that's been found, with the amount that it takes over. The positions are as in a Link.
pub data Pair { replaced: Int, renewal: Int, amount: Price }

// The holdings are in the order of the contracts, and the pairs in the order that they were made.
pub data Paired { holdings: List<Holding>, pairs: List<Pair> }

// Holds if each pair is of two contracts that could be one, and each renewed contract is in a pair.
pub spec fn are_pairs_of(pairs: [Pair], holdings: [Holding], terms: [Span], grace: Grace) -> Bool {
  every pair in pairs {
    0 <= pair.replaced < terms.size
      and 0 <= pair.renewal < terms.size
      and may_renew(terms[pair.replaced], terms[pair.renewal], grace)
  }
    and every i, holding in holdings {
      holding.handovers.is_empty() or any pair in pairs { pair.replaced == i }
    }
}

// Holds if a contract with the later term could renew one with the earlier.
pub spec fn may_renew(earlier: Span, later: Span, grace: Grace) -> Bool {
  earlier.first < later.first
    and earlier.last < later.last
    and -grace <= later.first - (earlier.last + 1) <= grace
}

// Holds if each of the contract's renewals has one of these terms, and one that could renew it.
pub spec fn Holding.is_renewed_within(self, terms: [Span], grace: Grace) -> Bool {
  every handover in @handovers {
    terms.has(handover.renewal.term) and may_renew(@contract.term, handover.renewal.term, grace)
  }
}

// Holds if contract j may renew contract i, and neither has another contract to choose from.
pub spec fn is_only_match(terms: [Span], grace: Grace, i: Int, j: Int) -> Bool {
  0 <= i < terms.size and 0 <= j < terms.size and every k, term in terms {
    may_renew(terms[i], term, grace) == (k == j) and may_renew(term, terms[j], grace) == (k == i)
  }
}

// Holds if no other link replaces the same contract as this one, whose renewal is in time.
pub spec fn is_only_replacement(terms: [Span], grace: Grace, links: [Link], at: Int) -> Bool {
  link = links.get(at) else return false
  replaced = terms.get(link.replaced) else return false
  renewal = terms.get(link.renewal) else return false
  may_renew(replaced, renewal, grace)
    and every k, other in links { k == at or other.replaced != link.replaced }
}

// The named renewals are paired first, and then the contracts that end and start closest together.
pub fn pair_up(take contracts: List<Contract>, grace: Grace, links: [Link]) -> Paired {
  spec terms = (old contracts).map(contract => contract.term)
  claim result.holdings.size == (old contracts).size
  claim every i, contract in old contracts {
    identical(result.holdings[i].contract.value, contract)
  }

  // Nothing is bridged for longer than the grace period, or to a contract that isn't there.
  claim every holding in result.holdings { holding.is_renewed_within(terms, grace) }
  claim are_pairs_of(result.pairs, result.holdings, terms, grace)

  // A renewal that has no rival is always found.
  claim every i, holding in result.holdings {
    every j, renewal in old contracts {
      if is_only_match(terms, grace, i, j) { holding.is_renewed_only_by(renewal) }
    }
  }

  // So is a named one, whatever it's worth, and its rivals get none of what it replaces.
  claim every at, link in links {
    if is_only_replacement(terms, grace, links, at) {
      result.holdings[link.replaced].is_renewed_only_by((old contracts)[link.renewal])
    }
  }

  var pairing = Pairing(contracts, grace)
  for done, link in links {
    invariant every i, holding in pairing.holdings {
      holding.handovers.is_empty() or any followed in links[..done] { followed.replaced == i }
    }

    invariant every at, followed in links[..done] {
      if is_only_replacement(terms, grace, links, at) {
        pairing.holdings[followed.replaced].is_settled()
          and pairing.holdings[followed.replaced].is_renewed_only_by(
            (old contracts)[followed.renewal]
          )
      }
    }

    pairing.follow(link)
  }

  pairing.pair_by_date()
  Pairing { holdings, pairs, .. } = take pairing
  Paired { holdings, pairs }
}

// A customer's contracts while they're being paired. Each has the same position in the first three
// lists.
type Pairing {
  terms: List<Span>,
  holdings: List<Holding>,
  successors: List<Successor>,
  pairs: List<Pair> = [],
  grace: Grace,
}
  claim @holdings.size == @terms.size and @successors.size == @terms.size
  claim every i, term in @terms {
    @holdings[i].contract.term == term
      and identical(@successors[i].contract.value, @holdings[i].contract.value)
  }
  claim every holding in @holdings { holding.is_renewed_within(@terms, @grace) }
  claim are_pairs_of(@pairs, @holdings, @terms, @grace)
  claim every i, holding in @holdings {
    every j, successor in @successors {
      if is_only_match(@terms, @grace, i, j) { is_all_or_nothing(holding, successor) }
    }
  }

  // Only a link can add to a contract that's settled.
  claim every method except [follow, renew] {
    every i, holding in old @holdings {
      if holding.is_settled() { identical(@holdings[i], holding) }
    }
  }

  // A pairing is never undone.
  claim every method {
    every i, holding in old @holdings { holding.handovers.is_prefix_of(@holdings[i].handovers) }
      and every j, successor in old @successors {
        successor.is_free() or not @successors[j].is_free()
      }
  }
  claim every method {
    @terms == old @terms and @grace == old @grace and every i, holding in @holdings {
      identical(holding.contract.value, (old @holdings)[i].contract.value)
    }
  }

spec fn is_all_or_nothing(holding: Holding, successor: Successor) -> Bool {
  if successor.is_free() { return holding.handovers.is_empty() }
  holding.is_renewed_only_by(successor.contract.value)
    and (holding.not_renewed == 0 or successor.room == 0)
}

// Holds if contract j may renew contract i, and yet neither has been paired with anything.
spec fn Pairing.has_missed(self, i: Int, j: Int) -> Bool {
  0 <= i < @terms.size
    and 0 <= j < @terms.size
    and may_renew(@terms[i], @terms[j], @grace)
    and @holdings[i].handovers.is_empty()
    and @successors[j].is_free()
}

fn Pairing.new(take contracts: List<Contract>, grace: Grace) -> Pairing {
  claim result.grace == grace and result.terms == (old contracts).map(contract => contract.term)
  claim every i, contract in old contracts {
    identical(result.holdings[i].contract.value, contract)
  }

  terms = contracts.map(contract => contract.term)
  var holdings = List<Holding>(), successors = List<Successor>()
  for contract in take contracts {
    holding = Holding(contract)
    successors.push(Successor(holding.contract))
    holdings.push(holding)
  }

  Pairing { terms, holdings, successors, grace }
}

fn Pairing.follow(edit self, link: Link) {
  require comes_after(@terms[link.replaced], @terms[link.renewal])
  require @successors[link.renewal].is_free()  // A contract names at most one that it replaces.

  if gap(@terms[link.replaced].last, @terms[link.renewal].first).abs() <= @grace {
    @renew(link.replaced, link.renewal)
    @holdings[link.replaced].has_named_renewal = true
  }
}

fn Pairing.pair_by_date(edit self) {
  claim every i in 0..@terms.size {
    every j in 0..@terms.size { not @has_missed(i, j) }
  }

  ending = positions_by_day(@terms.map(term => term.last))
  starting = positions_by_day(@terms.map(term => term.first))
  days = nearby_days(ending.keys(), starting.keys(), @grace)
  for done, (last_day, first_day) in days {
    invariant every i, earlier in @terms {
      every j, later in @terms {
        if @has_missed(i, j) { days[done..].has((earlier.last, later.first)) }
      }
    }

    // A short contract starts near its own end, so this saves offering thousands to one another.
    older = ending[last_day].filter(i => @terms[i].first < first_day)
    newer = starting[first_day].filter(j => @terms[j].last > last_day)
    @pair_groups(older, newer)
  }
}

// Pairs the contracts that end on one day with the candidates that start on another.
fn Pairing.pair_groups(edit self, ending: [Int], take candidates: List<Int>) {
  proved require every i in ending { @are_near(i, candidates) }
  claim every i in ending {
    every j in old candidates { not @has_missed(i, j) }
  }

  for done, i in ending {
    invariant candidates.is_prefix_of(old candidates)
    invariant every j in old candidates { candidates.has(j) or not @successors[j].is_free() }
    invariant every k in ending[..done] {
      every j in old candidates { not @has_missed(k, j) }
    }

    @offer(i, candidates)

    // This keeps the work linear when thousands of a customer's contracts renew on one day.
    while candidates.last() is some(j) and @successors[j].is_settled() { _ = candidates.pop() }
  }
}

spec fn Pairing.are_near(self, i: Int, candidates: [Int]) -> Bool {
  0 <= i < @terms.size and every j in candidates {
    0 <= j < @terms.size and gap(@terms[i].last, @terms[j].first).abs() <= @grace
  }
}

// Offers a contract to each candidate, from the last, until all of it is renewed.
fn Pairing.offer(edit self, i: Int, candidates: [Int]) {
  proved require @are_near(i, candidates)
  claim every j in candidates { not @has_missed(i, j) }

  for j in reverse candidates {
    if @holdings[i].is_settled() { break }
    if can_renew(@holdings[i], @successors[j]) { @renew(i, j) }
  }
}

fn Pairing.renew(edit self, i: Int, j: Int) {
  proved require 0 <= i < @terms.size and 0 <= j < @terms.size
  proved require may_renew(@terms[i], @terms[j], @grace)
  proved require @successors[j].is_free()
    or not (@holdings[i].is_settled() or @successors[j].is_settled())
  claim not @successors[j].is_free()

  amount = @holdings[i].hand_over(@successors[j])
  @successors[j].take_over(amount, @terms[i].first)
  @pairs.push(Pair { replaced: i, renewal: j, amount })
}

fn positions_by_day(days: [Day]) -> Map<Day, List<Int>> {
  claim every day, positions in result {
    every i in positions { days.get(i) == day }
  }

  claim every i, day in days { result.get(day) is some(found) and found.has(i) }

  var positions = Map<Day, List<Int>>()
  for i, day in days { positions.get_or_insert(day, []).push(i) }
  positions
}

// Returns each last day with each first day that's within the grace period of it, closest first.
// A gap comes before an overlap of the same length.
fn nearby_days(last_days: [Day], first_days: [Day], grace: Grace) -> List<(Day, Day)> {
  claim every (last, first) in result { gap(last, first).abs() <= grace }
  claim every last in last_days {
    every first in first_days {
      if gap(last, first).abs() <= grace { result.has((last, first)) }
    }
  }

  starts = first_days.sorted()
  var pairs = List<(Day, Day)>()
  for last in last_days {
    for first in near(starts, last, grace) { pairs.push((last, first)) }
  }

  pairs.sort_by(((last, first)) => (gap(last, first).abs(), first <= last, last))
  pairs
}

// Returns the first days that are within the grace period of a last day.
fn near(starts: [Day], last: Day, grace: Grace) -> [Day] {
  proved require starts.is_sorted()
  claim every first in result { gap(last, first).abs() <= grace }
  claim every first in starts {
    if gap(last, first).abs() <= grace { result.has(first) }
  }

  from = starts.partition_point(first => gap(last, first) < -grace)
  to = starts.partition_point(first => gap(last, first) <= grace)
  starts[from..to]
}

// Returns the days between one contract's last day and another's first. An overlap is negative.
pub fn gap(last_day: Day, first_day: Day) -> Int { first_day - last_day - 1 }

fn comes_after(earlier: Span, later: Span) -> Bool {
  earlier.first < later.first and earlier.last < later.last
}

fn can_renew(holding: Holding, successor: Successor) -> Bool {
  comes_after(holding.contract.term, successor.contract.term)
    and not successor.is_settled()
    and not skips_a_renewal(holding, successor)
}

// In a run of monthly contracts, March's is within the grace period of January's. But it renews
// February's, which January's has already passed to, so pairing them would hide a cheaper February.
fn skips_a_renewal(holding: Holding, successor: Successor) -> Bool {
  start = successor.predecessor_start else return false
  holding.renewal_start is some(renewed) and renewed <= start
}
