// The proof that supplies which just meet the demands are all shared out, whatever is then traded.
part of allocation

pub spec fn are_balanced<n>(
  demands: [Int],
  supplies: [Int],
  score: fn(Size, Size) -> Score<n>?,
) -> Bool {
  demands.sum() == supplies.sum() and every demand: Size {
    every supply: Size {
      if demand < demands.size and supply < supplies.size { points(score(demand, supply)) > 0 }
    }
  }
}

spec fn Market.has_only_holders<n>(self) -> Bool {
  @held.size == @spare.size and every holders in @held {
    every demand: Size {
      if holders.get(demand) is some(units) { units > 0 and demand < @surplus.size }
    }
  }
}

spec fn Market.keeps_totals<n>(self, before: Market<n>) -> Bool {
  @has_only_holders()
    and @surplus.size == before.surplus.size
    and @held.size == before.held.size
    and (every supply, holders in @held { total(holders) == total(before.held[supply]) })
    and every demand: Size { held_by(@held, demand) == held_by(before.held, demand) }
}

spec fn Market.meets<n>(self, demands: [Int], supplies: [Int]) -> Bool {
  @has_only_holders()
    and @surplus.size == demands.size
    and @held.size == supplies.size
    and (every supply, offered in supplies { total(@held[supply]) == offered })
    and every demand: Size {
      if demand < demands.size { held_by(@held, demand) == demands[demand] }
    }
}

// If one demand were short, every supply would be used up, and so the totals would differ.
proof fn nothing_is_left_over<n>(
  market: Market<n>,
  demands: [Int],
  supplies: [Int],
  score: fn(Size, Size) -> Score<n>?,
) {
  require are_balanced(demands, supplies, score)
  require market.is_sound(score), market.stocks(supplies), market.surplus.size == demands.size
  require market.is_priced(score)
  require every demand: Size {
    if demand < demands.size {
      held_by(market.held, demand) <= demands[demand]
        and market.has_served(demand, demands[demand], score)
    }
  }

  claim market.meets(demands, supplies)

  spec everyone = range_list(0, demands.size)
  holdings_add_up(market.held, market.surplus.size)
  prove market.held.sum(holders => total(holders)) + market.spare.sum() == supplies.sum()
  prove everyone.sum(demand => demands[demand] - held_by(market.held, demand)) == market.spare.sum()
  prove every demand: Size { held_by(market.held, demand) >= 0 }
  prove every demand: Size {
    every spare in market.spare {
      if demand < demands.size {
        spare == 0 or held_by(market.held, demand) == demands[demand]
      }
    }
  }

  prove market.spare.sum() == 0
}

proof fn holdings_add_up(held: [Map<Size, Int>], count: Size) {
  require every holders in held {
    every demand, _ in holders { demand < count }
  }

  claim range_list(0, count).sum(demand => held_by(held, demand))
    == held.sum(holders => total(holders))

  prove every holders in held {
    total(holders) == range_list(0, count).sum(demand => holders.get(demand) else 0)
  } by {
    holders_add_up(holders, count)
  }

  sum_by_rows_or_columns(
    held,
    range_list(0, count),
    (holders, demand) => holders.get(demand) else 0,
    holders => total(holders),
    demand => held_by(held, demand),
  )
}

proof fn holders_add_up(holders: Map<Size, Int>, count: Size) {
  claim range_list(0, count).sum(demand => holders.get(demand) else 0)
    == holders.entry_list().sum(entry => if entry.key < count { entry.value } else { 0 })

  if count > 0 { holders_add_up(holders, count - 1) }
}
