// Chooses among allocations that score the same, by letting the demands pick in turn.
part of allocation

// Shares out supplies that just meet the demands, where every pair scores something. Of all the
// best allocations, it returns the one in which the first demand has the most of the first supply,
// then of the second, and so on, and then likewise for each later demand.
pub fn allocate_in_turn<n>(
  demands: [Int],
  supplies: [Int],
  score: fn(Size, Size) -> Score<n>?,
) -> List<Share> {
  var market = clear_market(demands, supplies, score)
  choices = market.choices(score)
  for demand, wanted in demands { market.take_turn(demand, wanted, choices) }
  list_shares(market.held)
}

// The supplies that each demand can hold without lowering the total score. Demands with the same
// choices are one group, since a list for each would take memory for every pair.
type Choices { group_of: List<Size>, by_group: List<List<Size>> }

fn Market.choices<n>(self, score: fn(Size, Size) -> Score<n>?) -> Choices {
  var groups = Map<List<Size>, Size>(), group_of = List<Size>()
  for demand, surplus in @surplus {
    var supplies = List<Size>()
    for supply, price in @price {
      if score(demand, supply) == surplus.plus(price) { supplies.push(supply) }
    }

    group_of.push(groups.get_or_insert(supplies, groups.size))
  }

  Choices { group_of, by_group: groups.keys() }
}

fn Market.holding<n>(self, demand: Size, supply: Size) -> Int { @held[supply].get(demand) else 0 }

// Trades with later demands for as much as can be had of each supply in turn.
fn Market.take_turn<n>(edit self, demand: Size, wanted: Int, choices: Choices) {
  var unsettled = wanted, dead_ends = Set<Size>()
  for supply in choices.by_group[choices.group_of[demand]] {
    while @holding(demand, supply) < unsettled {
      trades = @find_trades(demand, supply, choices, edit dead_ends) else break
      var units = @holding(demand, trades[0].gives)
      for trade in trades { units = min(units, @holding(trade.partner, trade.gets)) }
      for trade in trades { @make_trade(demand, trade, units) }
    }

    unsettled -= @holding(demand, supply)
    if unsettled == 0 { break }
  }
}

// A demand gives a partner units of one supply, and gets as many of another.
type Trade { partner: Size, gives: Size, gets: Size }

// Finds the fewest trades that turn units of a later supply into `goal`. `dead_ends` has the groups
// that led this demand nowhere, which its later trades can't change.
fn Market.find_trades<n>(
  self,
  demand: Size,
  goal: Size,
  choices: Choices,
  edit dead_ends: Set<Size>,
) -> List<Trade>? {
  var trades = List<Trade>(), trade_giving = Map<Size, Trade>(), tried = Set<Size>()
  var gets = goal, next = 0
  loop {
    for partner, _ in @held[gets] {
      group = choices.group_of[partner]
      if partner <= demand or dead_ends.has(group) or tried.has(group) { continue }
      tried.add(group)
      for gives in choices.by_group[group] {
        if gives == goal or trade_giving.has(gives) { continue }
        trade = Trade { partner, gives, gets }
        trades.push(trade)
        trade_giving[gives] = trade
        if gives > goal and @held[gives].has(demand) { return trades_from(gives, trade_giving) }
      }
    }

    gets = trades.get(next)?.gives else break
    next += 1
  }

  dead_ends.add_all(tried)
  none
}

fn trades_from(start: Size, trade_giving: Map<Size, Trade>) -> List<Trade> {
  var trades = List<Trade>(), supply = start
  while trade_giving.get(supply) is some(trade) {
    trades.push(trade)
    supply = trade.gets
  }

  trades
}

fn Market.make_trade<n>(edit self, demand: Size, trade: Trade, units: Int) {
  @pass_on(trade.gives, demand, trade.partner, units)
  @pass_on(trade.gets, trade.partner, demand, units)
}

fn Market.pass_on<n>(edit self, supply: Size, from: Size, to: Size, units: Int) {
  require supply < @held.size, 0 < units <= @holding(from, supply)

  @hand_over(from, supply, -units)
  @hand_over(to, supply, units)
}
