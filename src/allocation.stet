// Shares out supplies among demands for the best total score. This is the transportation problem,
// solved by successive shortest paths. The graph library's min_cost_flow won't do, since its one
// 32-bit cost can't put several goals in strict order.

// The score of each unit that's paired, with the most important goal first. No gain in a later
// goal makes up for a loss in an earlier one. A unit that isn't paired scores zero.
pub data Score<n> { goals: [Int; n] }

fn Score.plus<n>(self, other: Score<n>) -> Score<n> {
  var goals = @goals
  for goal in 0..n { goals[goal] += other.goals[goal] }
  Score { goals }
}

fn Score.minus<n>(self, other: Score<n>) -> Score<n> {
  var goals = @goals
  for goal in 0..n { goals[goal] -= other.goals[goal] }
  Score { goals }
}

fn zero<n>() -> Score<n> { Score { goals: [0; n] } }

pub data Share { demand: Size, supply: Size, units: Int }

// `score` takes a demand and a supply, and returns none if they mustn't be paired. Between equal
// choices, the earlier demands are served, and from the earlier supplies.
pub fn allocate<n>(
  demands: [Int],
  supplies: [Int],
  score: fn(Size, Size) -> Score<n>?,
) -> List<Share> {
  var market = Market<n> {
    spare: copy supplies,
    held: List.filled(supplies.size, Map<Size, Int>()),
    price: List.filled(supplies.size, zero<n>()),
    surplus: List.filled(demands.size, zero<n>()),
  }

  for demand, wanted in demands {
    var unplaced = wanted
    while unplaced > 0 {
      search = market.search(demand, score)
      market.reprice(search)
      unplaced -= market.move_units(search, unplaced)
    }
  }

  var shares = List<Share>()
  for supply, holders in market.held {
    for demand, units in holders { shares.push(Share { demand, supply, units }) }
  }

  shares.sorted_by(share => (share.demand, share.supply))
}

// `held` has the units that each demand holds of a supply. The prices and surpluses show that this
// is the best so far: a pair's surplus and price add up to at least its score, and to exactly that
// if it holds units. A supply with units to spare has no price, and a demand that went short has
// no surplus.
type Market<n> {
  spare: List<Int>,
  held: List<Map<Size, Int>>,
  price: List<Score<n>>,
  surplus: List<Score<n>>,
}

// How a search came to a supply or a demand: at what loss, in how many steps, and from where. A
// supply is reached from a demand that would take it, and a demand from a supply that it would
// give up.
type Step<n> { loss: Score<n>, count: Int, from: Size }

// A place on a path. The last is a supply that has units to spare, or a demand that goes short.
type Place = supply(Size) | demand(Size)

type Search<n> {
  start: Size,
  to_demand: Map<Size, Step<n>>,
  to_supply: List<Step<n>?>,
  is_settled: List<Bool>,
  ending: Place,
  loss: Score<n>,
}

// Finds the cheapest way to place more of a demand's units, by Dijkstra's algorithm.
fn Market.search<n>(self, start: Size, score: fn(Size, Size) -> Score<n>?) -> Search<n> {
  var search = Search<n> {
    start,
    to_demand: Map(),
    to_supply: List.filled(@spare.size, none),
    is_settled: List.filled(@spare.size, false),
    ending: :demand(start),
    loss: @surplus[start],
  }

  @visit(edit search, start, Step { loss: zero<n>(), count: 0, from: 0 }, score)

  while @nearest_supply(search) is some((supply, step)) and step.loss.goals < search.loss.goals {
    if @spare[supply] > 0 {
      search.ending = :supply(supply)
      search.loss = step.loss
      break
    }

    search.is_settled[supply] = true
    for holder, _ in @held[supply] {
      if search.to_demand.has(holder) { continue }
      @visit(edit search, holder, Step { ..step, from: supply }, score)
    }
  }

  search
}

// Considers letting a demand go short, and moving it to each other supply.
fn Market.visit<n>(
  self,
  edit search: Search<n>,
  demand: Size,
  arrival: Step<n>,
  score: fn(Size, Size) -> Score<n>?,
) {
  search.to_demand[demand] = arrival
  loss_if_short = arrival.loss.plus(@surplus[demand])
  is_later = search.ending is :demand(other) and demand > other
  if loss_if_short.goals < search.loss.goals or (loss_if_short == search.loss and is_later) {
    search.ending = :demand(demand)
    search.loss = loss_if_short
  }

  for supply, price in @price {
    if search.is_settled[supply] { continue }
    gain = score(demand, supply) else continue
    loss = loss_if_short.plus(price).minus(gain)
    if search.to_supply[supply] is some(known) and known.loss.goals <= loss.goals { continue }
    search.to_supply[supply] = Step { loss, count: arrival.count + 1, from: demand }
  }
}

// Among equal losses, a spare supply ends the search at once. Otherwise the shorter path goes
// first, which keeps the number of searches from growing with the quantities.
fn Market.nearest_supply<n>(self, search: Search<n>) -> (Size, Step<n>)? {
  var nearest: (Size, Step<n>)? = none
  for supply, reached in search.to_supply {
    if search.is_settled[supply] { continue }
    step = reached else continue
    if nearest is some((other, best))
        and (best.loss.goals, @spare[other] == 0, best.count)
          <= (step.loss.goals, @spare[supply] == 0, step.count) {
      continue
    }

    nearest = (supply, step)
  }

  nearest
}

fn Market.reprice<n>(edit self, search: Search<n>) {
  for supply, reached in search.to_supply {
    if search.is_settled[supply] and reached is some(step) {
      @price[supply] = @price[supply].plus(search.loss.minus(step.loss))
    }
  }

  for demand, step in search.to_demand {
    @surplus[demand] = @surplus[demand].minus(search.loss.minus(step.loss))
  }
}

// One step of a path, in which a demand takes more of a supply or gives some up.
type Move { demand: Size, supply: Size, is_taking: Bool }

// Returns the path's moves, from its end back to its start.
fn Search.moves<n>(self) -> List<Move> {
  var moves = List<Move>(), place = @ending
  loop {
    match place {
      :supply(supply) => {
        step = @to_supply[supply] else panic("a path only has supplies that were reached")
        moves.push(Move { demand: step.from, supply, is_taking: true })
        place = :demand(step.from)
      }
      :demand(demand) => {
        if demand == @start { return moves }
        step = @to_demand.get(demand) else panic("a path only has demands that were reached")
        moves.push(Move { demand, supply: step.from, is_taking: false })
        place = :supply(step.from)
      }
    }
  }
}

// Moves as many units along the path as it allows, and returns how many that was.
fn Market.move_units<n>(edit self, search: Search<n>, wanted: Int) -> Int {
  moves = search.moves()
  var units = wanted
  if search.ending is :supply(supply) { units = min(units, @spare[supply]) }
  for move in moves {
    if move.is_taking { continue }
    held = @held[move.supply].get(move.demand) else panic("only a holder gives units up")
    units = min(units, held)
  }

  for move in moves {
    change = if move.is_taking { units } else { -units }
    @spare[move.supply] -= change
    edit holders = @held[move.supply]
    holders.get_or_insert(move.demand, 0) += change
    if holders.get(move.demand) == 0 { _ = holders.swap_remove(move.demand) }
  }

  units
}
