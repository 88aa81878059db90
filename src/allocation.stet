// Shares out supplies among demands for the best total score. This is the transportation problem,
// solved by successive shortest paths. The graph library's min_cost_flow won't do, since its one
// 32-bit cost can't put several goals in strict order.
part allocation_turns, proofs/allocation_units, proofs/allocation_prices, proofs/allocation_totals

// The score of each unit that's paired, with the most important goal first. No gain in a later
// goal makes up for a loss in an earlier one. A unit that isn't paired scores zero.
pub data Score<n> { goals: [Int; n] }

pub spec fn Score.first<n>(self) -> Int { @goals.get(0) else 0 }

fn Score.plus<n>(self, other: Score<n>) -> Score<n> {
  claim result.first() == @first() + other.first()

  var goals = @goals
  for goal in 0..n { goals[goal] += other.goals[goal] }
  Score { goals }
}

fn Score.minus<n>(self, other: Score<n>) -> Score<n> {
  claim result.first() == @first() - other.first()

  var goals = @goals
  for goal in 0..n { goals[goal] -= other.goals[goal] }
  Score { goals }
}

fn zero<n>() -> Score<n> { Score { goals: [0; n] } }

pub fn point_if(is_met: Bool) -> Int {
  if is_met { 1 } else { 0 }
}

pub data Share { demand: Size, supply: Size, units: Int }

pub spec fn given_to(shares: [Share], demand: Int) -> Int {
  shares.sum(share => if share.demand == demand { share.units } else { 0 })
}

pub spec fn taken_from(shares: [Share], supply: Int) -> Int {
  shares.sum(share => if share.supply == supply { share.units } else { 0 })
}

pub spec fn are_by_demand(shares: [Share]) -> Bool {
  every later, share in shares {
    every at in 0..later { shares[at].demand <= share.demand }
  }
}

// What a pair scores for the first goal.
pub spec fn points<n>(gain: Score<n>?) -> Int {
  if gain is some(score) { score.first() } else { 0 }
}

// If a pair scores more than twice `poor` for the first goal, then either its demand or its supply
// is used up by shares that score more than `poor`.
pub spec fn passes_over_no_pair<n>(
  shares: [Share],
  demands: [Int],
  supplies: [Int],
  score: fn(Size, Size) -> Score<n>?,
) -> Bool {
  every demand: Size {
    every supply: Size {
      every poor: Size {
        if demand < demands.size
            and supply < supplies.size
            and points(score(demand, supply)) > 2 * poor {
          serves_well(shares, demand, demands[demand], poor, score)
            or uses_well(shares, supply, supplies[supply], poor, score)
        }
      }
    }
  }
}

pub spec fn serves_well<n>(
  shares: [Share],
  demand: Size,
  wanted: Int,
  poor: Size,
  score: fn(Size, Size) -> Score<n>?,
) -> Bool {
  given_to(shares, demand) >= wanted and every share in shares {
    share.demand != demand or points(score(demand, share.supply)) > poor
  }
}

pub spec fn uses_well<n>(
  shares: [Share],
  supply: Size,
  offered: Int,
  poor: Size,
  score: fn(Size, Size) -> Score<n>?,
) -> Bool {
  taken_from(shares, supply) >= offered and every share in shares {
    share.supply != supply or points(score(share.demand, supply)) > poor
  }
}

// `score` takes a demand and a supply, and returns none if they mustn't be paired. Between equal
// choices, the earlier demands are served, and from the earlier supplies.
pub fn allocate<n>(
  demands: [Int],
  supplies: [Int],
  score: fn(Size, Size) -> Score<n>?,
) -> List<Share> {
  proved require every wanted in demands { wanted >= 0 }
  proved require every offered in supplies { offered >= 0 }

  // Only pairs that are allowed get units, and nobody gives or gets too many.
  claim every share in result {
    share.units > 0
      and share.demand < demands.size
      and share.supply < supplies.size
      and score(share.demand, share.supply) is not none
  }

  claim every demand, wanted in demands { given_to(result, demand) <= wanted }
  claim every supply, offered in supplies { taken_from(result, supply) <= offered }
  claim are_by_demand(result)
  claim passes_over_no_pair(result, demands, supplies, score)

  market = clear_market(demands, supplies, score)
  shares = list_shares(market.held).sorted_by(share => (share.demand, share.supply))
  proof prices_show_no_pair_is_passed_over(market, shares, demands, supplies, score)
  shares
}

// Serves each demand in turn, and moves the earlier ones wherever that raises the total score.
fn clear_market<n>(
  demands: [Int],
  supplies: [Int],
  score: fn(Size, Size) -> Score<n>?,
) -> Market<n> {
  proved require every wanted in demands { wanted >= 0 }
  proved require every offered in supplies { offered >= 0 }
  claim result.is_sound(score), result.stocks(supplies), result.surplus.size == demands.size
  claim every demand, wanted in demands { held_by(result.held, demand) <= wanted }
  claim result.is_priced(score)
  claim every demand in 0..demands.size { result.has_served(demand, demands[demand], score) }

  var market = Market<n> {
    spare: copy supplies,
    held: List.filled(supplies.size, Map<Size, Int>()),
    price: List.filled(supplies.size, zero<n>()),
    surplus: List.filled(demands.size, zero<n>()),
  }

  for demand, wanted in demands {
    invariant market.is_sound(score), market.stocks(supplies), market.surplus.size == demands.size
    invariant every other, most in demands {
      held_by(market.held, other) <= if other < demand { most } else { 0 }
    }

    invariant market.is_priced(score)
    invariant every other in 0..demand { market.has_served(other, demands[other], score) }
    invariant every other in demand..demands.size { market.surplus[other].first() == 0 }

    var unplaced = wanted
    while unplaced > 0 {
      invariant market.is_sound(score), market.stocks(supplies), market.surplus.size == demands.size
      invariant unplaced >= 0, held_by(market.held, demand) + unplaced <= wanted
      invariant every other, most in demands {
        other == demand or held_by(market.held, other) <= if other < demand { most } else { 0 }
      }

      invariant market.is_priced(score), market.has_served(demand, wanted - unplaced, score)
      invariant every other in 0..demand { market.has_served(other, demands[other], score) }
      invariant every other in demand + 1..demands.size { market.surplus[other].first() == 0 }

      search = market.search(demand, score)
      spec before = market
      market.reprice(search)
      proof repricing_opens_the_path(before, market, search, score)
      unplaced -= market.move_units(search, unplaced)
    }
  }

  market
}

fn list_shares(held: [Map<Size, Int>]) -> List<Share> {
  claim every share in result {
    share.supply < held.size and held[share.supply].get(share.demand) == share.units
  }

  claim every demand: Size { given_to(result, demand) == held_by(held, demand) }
  claim every supply, holders in held { taken_from(result, supply) == total(holders) }

  var shares = List<Share>()
  for supply, holders in held {
    invariant every other in 0..held.size {
      taken_from(shares, other) == if other < supply { total(held[other]) } else { 0 }
    }

    shares.append(shares_of(supply, holders))
  }

  shares
}

fn shares_of(supply: Size, holders: Map<Size, Int>) -> List<Share> {
  claim every share in result {
    share.supply == supply and holders.get(share.demand) == share.units
  }

  claim every demand: Size { given_to(result, demand) == (holders.get(demand) else 0) }
  claim every other: Int {
    taken_from(result, other) == if other == supply { total(holders) } else { 0 }
  }

  holders.map((demand, units) => Share { demand, supply, units })
}

// `held` has the units that each demand holds of a supply. The prices and surpluses show that this
// is the best so far: a pair's surplus and price add up to at least its score, and to exactly that
// if it holds units. A supply with units to spare has no price, and a demand that went short has
// no surplus.
type Market<n> {
  spare: List<Int>,
  held: List<Map<Size, Int>>,
  price: List<Score<n>>,
  surplus: List<Score<n>>,
}

// How a search came to a supply or a demand: at what loss, in how many steps, and from where. A
// supply is reached from a demand that would take it, and a demand from a supply that it would
// give up.
type Step<n> { loss: Score<n>, count: Int, from: Size }

// A place on a path. The last is a supply that has units to spare, or a demand that goes short.
type Place = supply(Size) | demand(Size)

type Search<n> {
  start: Size,
  to_demand: Map<Size, Step<n>>,
  to_supply: List<Step<n>?>,
  is_settled: List<Bool>,
  ending: Place,
  loss: Score<n>,
}

// Finds the cheapest way to place more of a demand's units, by Dijkstra's algorithm.
fn Market.search<n>(self, start: Size, score: fn(Size, Size) -> Score<n>?) -> Search<n> {
  proved require @is_sound(score), start < @surplus.size
  proved require @is_priced(score)
  claim result.start == start, result.is_tree(self, score), result.is_shortest(self, score)

  var search = Search<n> {
    start,
    to_demand: Map(),
    to_supply: List.filled(@spare.size, none),
    is_settled: List.filled(@spare.size, false),
    ending: :demand(start),
    loss: @surplus[start],
  }

  @visit(edit search, start, Step { loss: zero<n>(), count: 0, from: 0 }, score)

  while @nearest_supply(search) is some((supply, step)) and step.loss.goals < search.loss.goals {
    invariant search.start == start, search.ending is :demand(_), search.is_tree(self, score)
    invariant search.has_losses(self, score), search.is_nearest_first(self, score)
    invariant every settled in 0..@spare.size { search.has_holders(self, settled) }

    if @spare[supply] > 0 {
      search.ending = :supply(supply)
      search.loss = step.loss
      break
    }

    search.is_settled[supply] = true
    holders = @held[supply]
    for holder, _ in holders {
      invariant search.start == start, search.ending is :demand(_), search.is_tree(self, score)
      invariant search.is_settled[supply], search.to_supply[supply] == step
      invariant search.has_losses(self, score), search.is_nearest_first(self, score)
      invariant search.is_farthest(supply)
      invariant every settled in 0..@spare.size {
        settled == supply or search.has_holders(self, settled)
      }

      invariant every other: Size {
        if holders.has(other) and not _rest.has(other) { search.has_holder(supply, other) }
      }

      if search.to_demand.has(holder) { continue }
      spec before = search
      arrival = Step { ..step, from: supply }
      @visit(edit search, holder, arrival, score)
      proof visiting_a_holder(self, before, search, supply, holder, arrival, score)
    }
  }

  search
}

// Considers letting a demand go short, and moving it to each other supply.
fn Market.visit<n>(
  self,
  edit search: Search<n>,
  demand: Size,
  arrival: Step<n>,
  score: fn(Size, Size) -> Score<n>?,
) {
  proved require search.to_supply.size == @price.size, search.is_settled.size == @price.size
  proved require demand < @surplus.size
  claim search.has_visited(old search, demand, arrival, score)
  claim search.has_relaxed(old search, self, demand, @price.size, score)

  search.to_demand[demand] = arrival
  loss_if_short = arrival.loss.plus(@surplus[demand])
  is_later = search.ending is :demand(other) and demand > other
  if loss_if_short.goals < search.loss.goals or (loss_if_short == search.loss and is_later) {
    search.ending = :demand(demand)
    search.loss = loss_if_short
  }

  for supply, price in @price {
    invariant search.has_visited(old search, demand, arrival, score)
    invariant search.has_relaxed(old search, self, demand, supply, score)

    if search.is_settled[supply] { continue }
    gain = score(demand, supply) else continue
    loss = loss_if_short.plus(price).minus(gain)
    if search.to_supply[supply] is some(known) and known.loss.goals <= loss.goals { continue }
    search.to_supply[supply] = Step { loss, count: arrival.count + 1, from: demand }
  }
}

// Among equal losses, a spare supply ends the search at once. Otherwise the shorter path goes
// first, which keeps the number of searches from growing with the quantities.
fn Market.nearest_supply<n>(self, search: Search<n>) -> (Size, Step<n>)? {
  claim if result is some((supply, step)) {
    supply < search.to_supply.size
      and search.is_settled.get(supply) == false
      and search.to_supply[supply] == step
  }

  claim every supply, reached in search.to_supply {
    if search.is_settled.get(supply) == false and reached is some(step) {
      result is some((_, nearest)) and nearest.loss.first() <= step.loss.first()
    }
  }

  var nearest: (Size, Step<n>)? = none
  for supply, reached in search.to_supply {
    if search.is_settled[supply] { continue }
    step = reached else continue
    if nearest is some((other, best))
        and (best.loss.goals, @spare[other] == 0, best.count)
          <= (step.loss.goals, @spare[supply] == 0, step.count) {
      continue
    }

    nearest = (supply, step)
  }

  nearest
}

fn Market.reprice<n>(edit self, search: Search<n>) {
  proved require search.to_supply.size == @price.size
  claim @is_repriced(old self, search)

  for supply, reached in search.to_supply {
    invariant every other, price in @price {
      price.first()
        == (old @price)[other].first() + if other < supply { search.rise(other) } else { 0 }
    }

    if search.is_settled[supply] and reached is some(step) {
      @price[supply] = @price[supply].plus(search.loss.minus(step.loss))
    }
  }

  for demand, step in search.to_demand {
    invariant every other, surplus in @surplus {
      surplus.first()
        == (old @surplus)[other].first() - if _rest.has(other) { 0 } else { search.fall(other) }
    }

    @surplus[demand] = @surplus[demand].minus(search.loss.minus(step.loss))
  }
}

// One step of a path, in which a demand takes more of a supply or gives some up.
type Move { demand: Size, supply: Size, is_taking: Bool }

// Returns the path's moves, from its end back to its start.
fn Search.moves<n>(self) -> List<Move> {
  proved require @has_counts()
  claim @is_path(result), @place_after(result, result.size) == :demand(@start)

  var moves = List<Move>(), place = @ending
  loop {
    invariant @is_path(moves), @place_after(moves, moves.size) == place
    invariant @depth(place) == @depth(@ending) - moves.size
    invariant if place is :supply(supply) { place == @ending or @is_settled.get(supply) == true }

    match place {
      :supply(supply) => {
        step = @to_supply[supply] else panic("a path only has supplies that were reached")
        moves.push(Move { demand: step.from, supply, is_taking: true })
        place = :demand(step.from)
      }
      :demand(demand) => {
        if demand == @start { return moves }
        step = @to_demand.get(demand) else panic("a path only has demands that were reached")
        moves.push(Move { demand, supply: step.from, is_taking: false })
        place = :supply(step.from)
      }
    }
  }
}

// Moves as many units along the path as it allows, and returns how many that was.
fn Market.move_units<n>(edit self, search: Search<n>, wanted: Int) -> Int {
  proved require @is_positive(), search.has_counts(), wanted > 0
  proved require search.to_supply.size == @spare.size
  proved require if search.ending is :supply(supply) { supply < @spare.size and @spare[supply] > 0 }
  claim 0 < result <= wanted
  claim @has_traded(old self, search)
  claim every demand: Size {
    held_by(@held, demand)
      == held_by(old @held, demand)
        + flow(:demand(demand), search.ending, :demand(search.start), result)
  }

  claim every supply, spare in @spare {
    spare
      == (old @spare)[supply] + flow(:supply(supply), search.ending, :demand(search.start), result)
  }

  moves = search.moves()
  var units = wanted
  if search.ending is :supply(supply) { units = min(units, @spare[supply]) }
  for at, move in moves {
    invariant 0 < units <= wanted, if search.ending is :supply(supply) { units <= @spare[supply] }
    invariant every done in 0..at { @can_make(moves[done], units) }

    if move.is_taking { continue }
    held = @held[move.supply].get(move.demand) else panic("only a holder gives units up")
    units = min(units, held)
  }

  for at, move in moves {
    spec reached = search.place_after(moves, at)

    invariant @has_traded(old self, search)
    invariant every later in at..moves.size { @can_make(moves[later], units) }
    invariant every demand: Size {
      held_by(@held, demand)
        == held_by(old @held, demand) + flow(:demand(demand), search.ending, reached, units)
    }

    invariant every supply, spare in @spare {
      spare == (old @spare)[supply] + flow(:supply(supply), search.ending, reached, units)
    }

    @hand_over(move.demand, move.supply, if move.is_taking { units } else { -units })
  }

  units
}

fn Market.hand_over<n>(edit self, demand: Size, supply: Size, change: Int) {
  proved require supply < @held.size, supply < @spare.size
  claim @spare == (old @spare).with_item_at(supply, (old @spare)[supply] - change)
  claim @held.size == old @held.size
  claim every other, holders in @held {
    total(holders) == total((old @held)[other]) + if other == supply { change } else { 0 }
  }

  claim every other: Size {
    held_by(@held, other) == held_by(old @held, other) + if other == demand { change } else { 0 }
  }

  spec units = ((old @held)[supply].get(demand) else 0) + change
  claim if units == 0 { not @held[supply].has(demand) } else { @held[supply].get(demand) == units }
  claim every at, holders in @held {
    every other: Size {
      (at == supply and other == demand) or holders.get(other) == (old @held)[at].get(other)
    }
  }

  @spare[supply] -= change
  edit holders = @held[supply]
  holders.get_or_insert(demand, 0) += change
  if holders.get(demand) == 0 { _ = holders.swap_remove(demand) }
}
