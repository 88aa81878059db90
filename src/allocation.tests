import random

fn as_tuples(shares: [Share]) -> List<(Int, Int, Int)> {
  shares.map(share => (Int(share.demand), Int(share.supply), share.units))
}

test "between equal choices, the earliest go first" {
  shares = allocate([4, 0, 5, 9], [0, 6, 6], (_, _) => Score { goals: [1] })
  expect as_tuples(shares) == [(0, 1, 4), (2, 1, 2), (2, 2, 3), (3, 2, 3)]
}

test "an earlier demand moves over for one that has no other choice, however large" {
  many = 999_999_999_999
  shares = allocate([many, many], [many, many], (demand, supply) => {
    if demand == 1 and supply == 1 { none } else { Score { goals: [1] } }
  })

  expect as_tuples(shares) == [(0, 1, many), (1, 0, many)]
}

test "when a better demand displaces another, the latest goes short" {
  shares =
    allocate([1, 1, 1], [2], (demand, _) => Score { goals: [1, if demand == 2 { 1 } else { 0 }] })
  expect as_tuples(shares) == [(0, 0, 1), (2, 0, 1)]
}

// Tries every supply, and no supply, for each single unit.
fn best_total(
  unit_owners: [Int],
  edit spare: List<Int>,
  scores: [List<(Int, Int)?>],
) -> (Int, Int) {
  owner = unit_owners.first() else return (0, 0)
  var best = best_total(unit_owners[1..], edit spare, scores)
  for supply, score in scores[owner] {
    if spare[supply] == 0 { continue }
    (major, minor) = score else continue
    spare[supply] -= 1
    rest = best_total(unit_owners[1..], edit spare, scores)
    spare[supply] += 1
    total = (rest.0 + major, rest.1 + minor)
    if total > best { best = total }
  }

  best
}

test "no other allocation scores better" (seed: u64) {
  var rng = random.new(seed)
  for _ in 0..20 {
    demands = List.filled_by(1 + rng.below(4), _ => Int(rng.below(3)))
    var supplies = List.filled_by(1 + rng.below(4), _ => Int(rng.below(4)))
    scores: List<List<(Int, Int)?>> = demands.map(_ => supplies.map(_ => {
      if rng.below(4) == 0 { none } else { some((Int(rng.below(3)), rng.below(5) - 2)) }
    }))

    shares = allocate(demands, supplies, (demand, supply) => {
      scores[demand][supply].map(((major, minor)) => Score { goals: [major, minor] })
    })

    var total = (0, 0), unit_owners = List<Int>()
    for share in shares {
      expect share.units > 0
      (major, minor) = scores[share.demand][share.supply] else panic("a forbidden pair was used")
      total = (total.0 + major * share.units, total.1 + minor * share.units)
    }

    for at, wanted in demands {
      expect shares.filter(share => share.demand == at).sum(share => share.units) <= wanted
      unit_owners.grow_by(wanted, at)
    }

    for at, offered in supplies {
      expect shares.filter(share => share.supply == at).sum(share => share.units) <= offered
    }

    expect total == best_total(unit_owners, edit supplies, scores)
  }
}

test "an earlier demand picks first even if several others have to move, however large" {
  many = 999_999_999_999
  liked = [[0, 2], [0, 1], [1, 2]]
  shares = allocate_in_turn([many, many, many], [many, many, many], (demand, supply) => {
    Score { goals: [1, if liked[demand].has(supply) { 1 } else { 0 }] }
  })

  expect as_tuples(shares) == [(0, 0, many), (1, 1, many), (2, 2, many)]
}

// Tries every supply for each single unit, and returns the best total with the first way to get it.
fn first_best(unit_owners: [Int], edit spare: List<Int>, scores: [List<Int>]) -> (Int, List<Int>) {
  var best: (Int, List<Int>) = (0, [])
  owner = unit_owners.first() else return best
  for supply, score in scores[owner] {
    if spare[supply] == 0 { continue }
    spare[supply] -= 1
    (total, picks) = first_best(unit_owners[1..], edit spare, scores)
    spare[supply] += 1
    if total + score > best.0 { best = (total + score, [supply] + picks) }
  }

  best
}

test "picking in turn gives the first of the best allocations" (seed: u64) {
  var rng = random.new(seed)
  for _ in 0..20 {
    var demands = List.filled(2 + rng.below(4), 0), supplies = List.filled(2 + rng.below(4), 0)
    for _ in 0..rng.below(8) {
      demands[rng.below(demands.size)] += 1
      supplies[rng.below(supplies.size)] += 1
    }

    spread = 2 + rng.below(2)
    scores = demands.map(_ => supplies.map(_ => 1 + rng.below(spread)))
    shares = allocate_in_turn(demands, supplies, (demand, supply) => {
      Score { goals: [scores[demand][supply]] }
    })

    var unit_owners = List<Int>(), picks = List<Int>()
    for (demand, supply, units) in as_tuples(shares).sorted() {
      unit_owners.grow_by(units, demand)
      picks.grow_by(units, supply)
    }

    for at, wanted in demands { expect unit_owners.count(owner => owner == at) == wanted }
    expect picks == first_best(unit_owners, edit supplies, scores).1
  }
}
