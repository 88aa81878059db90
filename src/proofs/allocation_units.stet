// The terms of the proof that no supply or demand is given too many units.
part of allocation

spec fn total(holders: Map<Size, Int>) -> Int { holders.entry_list().sum(entry => entry.value) }

spec fn held_by(held: [Map<Size, Int>], demand: Size) -> Int {
  held.sum(holders => holders.get(demand) else 0)
}

spec fn Market.is_positive<n>(self) -> Bool {
  @held.size == @spare.size
    and (every spare in @spare { spare >= 0 })
    and (every holders in @held {
      every demand: Size {
        if holders.get(demand) is some(units) { units > 0 }
      }
    })
}

spec fn Market.is_sound<n>(self, score: fn(Size, Size) -> Score<n>?) -> Bool {
  @is_positive() and @price.size == @spare.size and every supply, holders in @held {
    every demand: Size {
      if holders.has(demand) { demand < @surplus.size and score(demand, supply) is not none }
    }
  }
}

spec fn Market.stocks<n>(self, supplies: [Int]) -> Bool {
  @spare.size == supplies.size
    and @held.size == supplies.size
    and every supply, offered in supplies { total(@held[supply]) + @spare[supply] == offered }
}

// Each place is one step deeper than the one it was reached from, so no path visits one twice.
spec fn Search.depth<n>(self, place: Place) -> Int {
  match place {
    :demand(demand) => if @to_demand.get(demand) is some(step) { 2 * step.count } else { 0 }
    :supply(supply) => if supply < @to_supply.size and @to_supply[supply] is some(step) {
      2 * step.count - 1
    } else {
      0
    }
  }
}

spec fn Search.has_counts<n>(self) -> Bool {
  (every reached in @to_supply {
    if reached is some(step) {
      @to_demand.get(step.from) is some(before) and step.count == before.count + 1
    }
  })
    and every demand: Size {
      if demand != @start and @to_demand.get(demand) is some(step) {
        step.from < @to_supply.size
          and @is_settled.get(step.from) == true
          and @to_supply[step.from] is some(before)
          and step.count == before.count
      }
    }
}

spec fn Search.is_tree<n>(self, market: Market<n>, score: fn(Size, Size) -> Score<n>?) -> Bool {
  @to_supply.size == market.spare.size
    and @is_settled.size == market.spare.size
    and @has_counts()
    and (every supply, reached in @to_supply {
      if reached is some(step) {
        step.from < market.surplus.size and score(step.from, supply) is not none
      }
    })
    and if @ending is :supply(supply) { supply < market.spare.size and market.spare[supply] > 0 }
}

spec fn Search.has_visited<n>(
  self,
  before: Search<n>,
  demand: Size,
  arrival: Step<n>,
  score: fn(Size, Size) -> Score<n>?,
) -> Bool {
  @start == before.start
    and @is_settled == before.is_settled
    and (@ending == before.ending or @ending == :demand(demand))
    and @to_demand.get(demand) == arrival
    and (every other: Size {
      other == demand or @to_demand.get(other) == before.to_demand.get(other)
    })
    and @to_supply.size == before.to_supply.size
    and every supply, reached in @to_supply {
      reached == before.to_supply[supply]
        or (reached is some(step)
          and step.from == demand
          and step.count == arrival.count + 1
          and @is_settled.get(supply) == false
          and score(demand, supply) is not none)
    }
}

// Where a path has got to after some of its moves.
spec fn Search.place_after<n>(self, moves: [Move], count: Int) -> Place {
  move = moves.get(count - 1) else return @ending
  if move.is_taking { :demand(move.demand) } else { :supply(move.supply) }
}

spec fn Move.origin(self) -> Place {
  if @is_taking { :supply(@supply) } else { :demand(@demand) }
}

spec fn Search.leads<n>(self, demand: Size, supply: Int) -> Bool {
  0 <= supply < @to_supply.size
    and @to_supply[supply] is some(step)
    and step.from == demand
    and (@is_settled.get(supply) == true or (@ending is :supply(last) and last == supply))
}

spec fn Search.is_path<n>(self, moves: [Move]) -> Bool {
  every at, move in moves {
    move.origin() == @place_after(moves, at)
      and @depth(move.origin()) == @depth(@ending) - at
      and move.supply < @to_supply.size
      and if move.is_taking { @leads(move.demand, move.supply) }
  }
}

spec fn Market.can_make<n>(self, move: Move, units: Int) -> Bool {
  move.is_taking
    or (move.supply < @held.size and (@held[move.supply].get(move.demand) else 0) >= units)
}

// What a place gains when units move along a path. Only its two ends change.
spec fn flow(place: Place, from: Place, to: Place, units: Int) -> Int {
  (if place == to { units } else { 0 }) - if place == from { units } else { 0 }
}

// No unit has been made or lost, and any new holder is one that the search led to.
spec fn Market.has_traded<n>(self, before: Market<n>, search: Search<n>) -> Bool {
  @is_positive()
    and @price == before.price
    and @surplus == before.surplus
    and @held.size == before.held.size
    and @spare.size == before.spare.size
    and (every supply, holders in @held {
      total(holders) + @spare[supply] == total(before.held[supply]) + before.spare[supply]
    })
    and every supply, holders in @held {
      every demand: Size {
        if holders.has(demand) {
          before.held[supply].has(demand) or search.leads(demand, supply)
        }
      }
    }
}
