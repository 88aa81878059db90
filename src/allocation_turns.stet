// Chooses among allocations that score the same, by letting the demands pick in turn.
part of allocation

// Shares out supplies that just meet the demands, where every pair scores something. Of all the
// best allocations, it returns the one in which the first demand has the most of the first supply,
// then of the second, and so on, and then likewise for each later demand.
pub fn allocate_in_turn<n>(
  demands: [Int],
  supplies: [Int],
  score: fn(Size, Size) -> Score<n>?,
) -> List<Share> {
  proved require every wanted in demands { wanted >= 0 }
  proved require every offered in supplies { offered >= 0 }
  proved require are_balanced(demands, supplies, score)
  claim every share in result {
    share.units > 0 and share.demand < demands.size and share.supply < supplies.size
  }

  claim every demand, wanted in demands { given_to(result, demand) == wanted }
  claim every supply, offered in supplies { taken_from(result, supply) == offered }

  var market = clear_market(demands, supplies, score)
  proof nothing_is_left_over(market, demands, supplies, score)
  choices = market.choices(score)
  for demand, wanted in demands { market.take_turn(demand, wanted, choices) }

  list_shares(market.held)
}

// The supplies that each demand can hold without lowering the total score. Demands with the same
// choices are one group, since a list for each would take memory for every pair.
type Choices { group_of: List<Size>, by_group: List<List<Size>> }

fn Market.choices<n>(self, score: fn(Size, Size) -> Score<n>?) -> Choices {
  var groups = Map<List<Size>, Size>(), group_of = List<Size>()
  for demand, surplus in @surplus {
    var supplies = List<Size>()
    for supply, price in @price {
      if score(demand, supply) == surplus.plus(price) { supplies.push(supply) }
    }

    group_of.push(groups.get_or_insert(supplies, groups.size))
  }

  Choices { group_of, by_group: groups.keys() }
}

fn Market.holding<n>(self, demand: Size, supply: Size) -> Int { @held[supply].get(demand) else 0 }

// Trades with later demands for as much as can be had of each supply in turn.
fn Market.take_turn<n>(edit self, demand: Size, wanted: Int, choices: Choices) {
  proved require @has_only_holders()
  claim @keeps_totals(old self)

  var unsettled = wanted, dead_ends = Set<Size>()
  for supply in choices.by_group[choices.group_of[demand]] {
    while @holding(demand, supply) < unsettled {
      trades = @find_trades(demand, supply, choices, edit dead_ends) else break
      @make_trades(demand, trades)
    }

    unsettled -= @holding(demand, supply)
    if unsettled == 0 { break }
  }
}

// A demand gives a partner units of one supply, and gets as many of another.
type Trade { partner: Size, gives: Size, gets: Size }

// Finds the fewest trades that turn units of a later supply into `goal`. `dead_ends` has the groups
// that led this demand nowhere, which its later trades can't change.
fn Market.find_trades<n>(
  self,
  demand: Size,
  goal: Size,
  choices: Choices,
  edit dead_ends: Set<Size>,
) -> List<Trade>? {
  var trades = List<Trade>(), trade_giving = Map<Size, Trade>(), tried = Set<Size>()
  var gets = goal, next = 0
  loop {
    for partner, _ in @held[gets] {
      group = choices.group_of[partner]
      if partner <= demand or dead_ends.has(group) or tried.has(group) { continue }
      tried.add(group)
      for gives in choices.by_group[group] {
        if gives == goal or trade_giving.has(gives) { continue }
        trade = Trade { partner, gives, gets }
        trades.push(trade)
        trade_giving[gives] = trade
        if gives > goal and @held[gives].has(demand) { return trades_from(gives, trade_giving) }
      }
    }

    gets = trades.get(next)?.gives else break
    next += 1
  }

  dead_ends.add_all(tried)
  none
}

fn trades_from(start: Size, trade_giving: Map<Size, Trade>) -> List<Trade> {
  var trades = List<Trade>(), supply = start
  while trade_giving.get(supply) is some(trade) {
    trades.push(trade)
    supply = trade.gets
  }

  trades
}

// Trades as many units as the demand and each of its partners can spare.
fn Market.make_trades<n>(edit self, demand: Size, trades: [Trade]) {
  proved require @has_only_holders()
  claim @keeps_totals(old self)

  var units = @holding(demand, trades[0].gives)
  for trade in trades { units = min(units, @holding(trade.partner, trade.gets)) }
  for trade in trades { @swap(demand, trade, units) }
}

fn Market.swap<n>(edit self, demand: Size, trade: Trade, units: Int) {
  require demand < trade.partner < @surplus.size, trade.gives != trade.gets
  require trade.gives < @held.size, trade.gets < @held.size
  require 0 < units <= min(@holding(demand, trade.gives), @holding(trade.partner, trade.gets))
  proved require @has_only_holders()
  claim @keeps_totals(old self)

  @hand_over(demand, trade.gives, -units)
  @hand_over(trade.partner, trade.gives, units)
  @hand_over(trade.partner, trade.gets, -units)
  @hand_over(demand, trade.gets, units)
}
