// The terms of the proof that the prices stay right. It follows only the first goal of each score.
part of allocation

// How far a pair's surplus and price exceed its score.
spec fn Market.slack<n>(
  self,
  demand: Size,
  supply: Size,
  score: fn(Size, Size) -> Score<n>?,
) -> Int {
  @surplus_of(demand) + @price_of(supply) - points(score(demand, supply))
}

spec fn Market.surplus_of<n>(self, demand: Size) -> Int {
  if demand < @surplus.size { @surplus[demand].first() } else { 0 }
}

spec fn Market.price_of<n>(self, supply: Size) -> Int {
  if supply < @price.size { @price[supply].first() } else { 0 }
}

// No supply is a better bargain than what the demand has. That's true once it has been served.
spec fn Market.is_content<n>(self, demand: Size, score: fn(Size, Size) -> Score<n>?) -> Bool {
  every supply, _ in @price { @slack(demand, supply, score) >= 0 }
}

spec fn Market.is_priced<n>(self, score: fn(Size, Size) -> Score<n>?) -> Bool {
  (every surplus in @surplus { surplus.first() >= 0 })
    and (every supply, spare in @spare {
      @price_of(supply) >= 0 and (spare == 0 or @price_of(supply) == 0)
    })
    and every supply, holders in @held {
      every demand: Size {
        if holders.has(demand) {
          demand < @surplus.size
            and @slack(demand, supply, score) == 0
            and @is_content(demand, score)
        }
      }
    }
}

// A demand holds the units that it has asked for so far, or else has no surplus.
spec fn Market.has_served<n>(
  self,
  demand: Size,
  asked: Int,
  score: fn(Size, Size) -> Score<n>?,
) -> Bool {
  (asked == 0 or @is_content(demand, score))
    and (held_by(@held, demand) >= asked or (asked > 0 and @surplus_of(demand) == 0))
}

spec fn Search.loss_to_supply<n>(self, supply: Size) -> Int {
  if supply < @to_supply.size and @to_supply[supply] is some(step) { step.loss.first() } else { 0 }
}

spec fn Search.loss_to_demand<n>(self, demand: Size) -> Int {
  if @to_demand.get(demand) is some(step) { step.loss.first() } else { 0 }
}

spec fn Search.has_settled<n>(self, supply: Size) -> Bool {
  supply < @is_settled.size and @is_settled[supply]
}

spec fn Search.has_losses<n>(self, market: Market<n>, score: fn(Size, Size) -> Score<n>?) -> Bool {
  @has_ending(market) and @follows_paths(market, score) and @has_no_shortcut(market, score)
}

// Each loss is that of the path that leads there.
spec fn Search.follows_paths<n>(
  self,
  market: Market<n>,
  score: fn(Size, Size) -> Score<n>?,
) -> Bool {
  @to_demand.has(@start)
    and (every supply, reached in @to_supply {
      if reached is some(step) {
        step.loss.first() == @loss_to_demand(step.from) + market.slack(step.from, supply, score)
      }
    })
    and every demand: Size {
      if @to_demand.get(demand) is some(step) {
        demand < market.surplus.size
          and step.loss.first() == if demand == @start { 0 } else { @loss_to_supply(step.from) }
      }
    }
}

// No demand that was visited offers a lower loss, by going short or by taking a supply.
spec fn Search.has_no_shortcut<n>(
  self,
  market: Market<n>,
  score: fn(Size, Size) -> Score<n>?,
) -> Bool {
  every demand: Size {
    if @to_demand.has(demand) {
      @loss.first() <= @loss_to_demand(demand) + market.surplus_of(demand)
        and every supply, reached in @to_supply {
          score(demand, supply) is none
            or (reached is some(step)
              and step.loss.first()
                <= @loss_to_demand(demand) + market.slack(demand, supply, score))
        }
    }
  }
}

spec fn Search.has_ending<n>(self, market: Market<n>) -> Bool {
  match @ending {
    :demand(demand) => @to_demand.has(demand)
      and @loss.first() == @loss_to_demand(demand) + market.surplus_of(demand)
    :supply(supply) => @loss.first() == @loss_to_supply(supply)
  }
}

// The settled supplies are used up, and are nearer than the ending and than all the others. A loss
// can only be negative in a demand's first search.
spec fn Search.is_nearest_first<n>(
  self,
  market: Market<n>,
  score: fn(Size, Size) -> Score<n>?,
) -> Bool {
  (every supply, spare in market.spare {
    if @has_settled(supply) {
      spare == 0
        and supply < @to_supply.size
        and @to_supply[supply] is not none
        and @loss_to_supply(supply) <= @loss.first()
        and @has_none_nearer(@loss_to_supply(supply))
    }
  })
    and if market.is_content(@start, score) {
      @loss.first() >= 0 and every supply, _ in @to_supply { @loss_to_supply(supply) >= 0 }
    }
}

// Every supply that was reached at less than this loss is settled.
spec fn Search.has_none_nearer<n>(self, loss: Int) -> Bool {
  every supply, reached in @to_supply {
    reached is none or @has_settled(supply) or loss <= @loss_to_supply(supply)
  }
}

spec fn Search.is_farthest<n>(self, latest: Size) -> Bool {
  every supply, is_settled in @is_settled {
    if is_settled { @loss_to_supply(supply) <= @loss_to_supply(latest) }
  }
}

spec fn Search.has_holder<n>(self, supply: Size, demand: Size) -> Bool {
  @to_demand.has(demand) and @loss_to_demand(demand) <= @loss_to_supply(supply)
}

spec fn Search.has_holders<n>(self, market: Market<n>, supply: Size) -> Bool {
  every demand: Size {
    if @has_settled(supply) and supply < market.held.size and market.held[supply].has(demand) {
      @has_holder(supply, demand)
    }
  }
}

// What's true of a search that has finished.
spec fn Search.is_shortest<n>(self, market: Market<n>, score: fn(Size, Size) -> Score<n>?) -> Bool {
  @has_losses(market, score)
    and @is_nearest_first(market, score)
    and @has_none_nearer(@loss.first())
    and every supply in 0..market.spare.size { @has_holders(market, supply) }
}

// A visit has lowered the losses that it could, for the ending and the first `count` supplies.
spec fn Search.has_relaxed<n>(
  self,
  before: Search<n>,
  market: Market<n>,
  demand: Size,
  count: Int,
  score: fn(Size, Size) -> Score<n>?,
) -> Bool {
  loss_if_short = @loss_to_demand(demand) + market.surplus_of(demand)
  @to_supply.size == before.to_supply.size
    and @loss.first() == min(before.loss.first(), loss_if_short)
    and ((@ending == before.ending and @loss.first() == before.loss.first())
      or (@ending == :demand(demand) and @loss.first() == loss_if_short))
    and every supply, reached in @to_supply {
      if supply >= count or @has_settled(supply) or score(demand, supply) is none {
        reached == before.to_supply[supply]
      } else {
        is_lowered(
          before.to_supply[supply],
          reached,
          demand,
          @loss_to_demand(demand) + market.slack(demand, supply, score),
        )
      }
    }
}

spec fn is_lowered<n>(before: Step<n>?, after: Step<n>?, demand: Size, loss: Int) -> Bool {
  step = after else return false
  (after == before and step.loss.first() <= loss)
    or (step.from == demand
      and step.loss.first() == loss
      and if before is some(known) { loss <= known.loss.first() })
}

// A holder of the farthest settled supply is content, so no path through it is any nearer.
proof fn visiting_a_holder<n>(
  market: Market<n>,
  before: Search<n>,
  after: Search<n>,
  supply: Size,
  holder: Size,
  arrival: Step<n>,
  score: fn(Size, Size) -> Score<n>?,
) {
  require before.is_tree(market, score), market.price.size == market.spare.size
  require before.has_losses(market, score), before.is_nearest_first(market, score)
  require before.has_settled(supply), before.is_farthest(supply), not before.to_demand.has(holder)
  require holder < market.surplus.size,
    market.is_content(holder, score),
    market.surplus_of(holder) >= 0
  require arrival.from == supply, arrival.loss.first() == before.loss_to_supply(supply)
  require before.ending is :demand(_), after.has_visited(before, holder, arrival, score)
  require after.has_relaxed(before, market, holder, market.price.size, score)
  claim every other, is_settled in before.is_settled {
    if is_settled { after.to_supply[other] == before.to_supply[other] }
  }

  claim after.has_none_nearer(arrival.loss.first()), after.loss.first() >= arrival.loss.first()
  claim after.has_ending(market)
  claim after.follows_paths(market, score)
  claim after.has_no_shortcut(market, score)
  claim after.is_nearest_first(market, score)
}

spec fn Search.rise<n>(self, supply: Size) -> Int {
  if @has_settled(supply) and supply < @to_supply.size and @to_supply[supply] is some(step) {
    @loss.first() - step.loss.first()
  } else {
    0
  }
}

spec fn Search.fall<n>(self, demand: Size) -> Int {
  if @to_demand.has(demand) { @loss.first() - @loss_to_demand(demand) } else { 0 }
}

spec fn Market.is_repriced<n>(self, before: Market<n>, search: Search<n>) -> Bool {
  @spare == before.spare
    and identical(@held, before.held)
    and @price.size == before.price.size
    and @surplus.size == before.surplus.size
    and (every supply, price in @price {
      price.first() == before.price_of(supply) + search.rise(supply)
    })
    and every demand, surplus in @surplus {
      surplus.first() == before.surplus_of(demand) - search.fall(demand)
    }
}

// The new prices are still right, and at those prices no move along the path costs anything.
proof fn repricing_opens_the_path<n>(
  before: Market<n>,
  after: Market<n>,
  search: Search<n>,
  score: fn(Size, Size) -> Score<n>?,
) {
  require before.is_sound(score), before.is_priced(score), after.is_repriced(before, search)
  require search.is_tree(before, score), search.is_shortest(before, score)
  claim every surplus in after.surplus { surplus.first() >= 0 }
  claim every demand, _ in after.surplus {
    if demand == search.start or before.is_content(demand, score) {
      after.is_content(demand, score)
    }
  }

  claim every demand, _ in after.surplus {
    if demand != search.start or before.is_content(demand, score) {
      after.surplus_of(demand) <= before.surplus_of(demand)
    }
  }

  claim after.is_priced(score)
  claim every supply, _ in after.held {
    every demand: Size {
      if search.leads(demand, supply) {
        after.slack(demand, supply, score) == 0 and after.is_content(demand, score)
      }
    }
  }

  claim if search.ending is :demand(demand) { after.surplus_of(demand) == 0 }
}

// A pair's score is covered by its surplus and its price, so one of those is at least half of it.
proof fn prices_show_no_pair_is_passed_over<n>(
  market: Market<n>,
  shares: [Share],
  demands: [Int],
  supplies: [Int],
  score: fn(Size, Size) -> Score<n>?,
) {
  require market.is_priced(score), market.stocks(supplies), market.is_positive()
  require market.price.size == supplies.size, market.surplus.size == demands.size
  require every demand: Size {
    if demand < demands.size { market.has_served(demand, demands[demand], score) }
  }

  require every share in shares {
    share.supply < market.held.size and market.held[share.supply].has(share.demand)
  }

  require every demand: Size { given_to(shares, demand) == held_by(market.held, demand) }
  require every supply, holders in market.held { taken_from(shares, supply) == total(holders) }
  claim passes_over_no_pair(shares, demands, supplies, score)

  prove every share in shares {
    market.is_content(share.demand, score)
      and market.slack(share.demand, share.supply, score) == 0
      and market.surplus_of(share.demand) >= 0
      and market.price_of(share.supply) >= 0
  }

  prove every demand: Size {
    every poor: Size {
      if demand < demands.size
          and (market.surplus_of(demand) > poor or not market.is_content(demand, score)) {
        serves_well(shares, demand, demands[demand], poor, score)
      }
    }
  }

  prove every supply: Size {
    every poor: Size {
      if supply < supplies.size and market.price_of(supply) > poor {
        uses_well(shares, supply, supplies[supply], poor, score)
      }
    }
  }
}
