// What has to hold of any search. cases.tests draws each case, running.tests runs the library on
// it, and model.tests says what the answer should be.

import random
import ./cases { Case, each_case, each_case_looking_back }
import ./model
import ./running { finished_run, full_budget, parser_for, proposals, run, search_for, whole_list }
import /search/fakes { Fingerprints, origin }
import /search/input { Options }
import /search/parser { Parser }
import /search/steps { TokenCosts }
import /search/vetting { InconsistentParser, Repair }

test "the repairs are the model's best, in its order, with or without merging" (seed: u64) {
  case = each_case(seed)
  repairs = run(case, [full_budget(case)], each(Fingerprints.exact, :absent)).repairs()
  found = repairs.filter(repair => repair.cost <= case.max_cost)
  expect found == model.best_repairs(case).first_items(case.options.max_repairs)
  expect repairs.size <= case.options.max_repairs
}

test "merging never makes a search feed more" (seed: u64) {
  case = each_case(seed)
  apart = finished_run(case, :absent) else return
  expect finished_run(case, :exact) is some(merged) and merged.feeds <= apart.feeds
}

test "no token is fed for a costlier repair once there's no room for it" (seed: u64) {
  drawn = each_case(seed)
  case = Case { ..drawn, options: Options { ..drawn.options, extra_cost: 1000 } }
  expected = model.best_repairs(case)
  last = expected.get(case.options.max_repairs - 1) else return
  extra_cost = u32(last.cost - expected[0].cost)
  tight = Case { ..case, options: Options { ..case.options, extra_cost } }
  fingerprints = each(Fingerprints.exact, :absent)
  expect finished_run(case, fingerprints)?.feeds == finished_run(tight, fingerprints)?.feeds
}

// The model's costs are only 1 and 2.
test "multiplying all the costs changes nothing else" (seed: u64) {
  case = each_case(seed)
  factor = each(u32(1000), u32.max_value() / 2)
  costs = case.costs.map(each => TokenCosts {
    insert: each.insert.map(cost => cost * factor),
    delete: each.delete * factor,
  })

  options = Options { ..case.options, extra_cost: case.options.extra_cost * factor }
  expect run(Case { ..case, costs, options }, [2000]).repairs()
    == run(case, [2000]).repairs().map(repair => Repair { ..repair, cost: repair.cost * factor })
}

test "a search that's run a little at a time ends the same way" (seed: u64, budget: u8) {
  case = each_case(seed)
  if model.best_repairs(case).is_empty() { return }
  in_pieces = run(case, List.filled(full_budget(case), 1 + budget % 8))
  expect in_pieces.outcome == run(case, [full_budget(case)]).outcome
}

// A run only asks now and then, so this cancels the explorer itself, to reach every step.
test "a search that's canceled at any steps ends the same way" (seed: u64) {
  case = each_case(seed)
  if model.best_repairs(case).is_empty() { return }
  var rng = random.new(seed)
  expect proposals(case, List.filled_by(200, _ => u8(rng.below(12)))) == proposals(case, [])
}

test "with no budget, the place to resume is the first that works" (seed: u64) {
  case = each_case(seed)
  expect run(case, [0]).outcome == :out_of_budget(model.place_to_resume(case))
}

test "no budget and no bad fingerprint lets a wrong repair through" (seed: u64, budget: u8) {
  case = each_case(seed)
  fingerprints = each(Fingerprints.all)
  repairs = run(case, [budget], fingerprints).repairs() catch InconsistentParser(_) {
    expect fingerprints == :colliding
    return
  }

  expect repairs.all(repair => model.is_repaired_by(case, repair))
  expect repairs.map(repair => repair.cost).is_sorted()
}

test "a run that's cut short gives the cheapest repair or none" (seed: u64, budget: u8) {
  case = each_case(seed)
  cheapest = model.best_repairs(case).first() else return
  short = run(case, [budget])
  expect short.outcome is :out_of_budget(_) or short.repairs().first()?.cost == cheapest.cost
}

test "favorites only reorder the repairs, and only those that tie" (seed: u64) {
  case = each_case(seed)
  without = whole_list(Case { ..case, favorites: [] }) else return
  favored = whole_list(case) else panic("it finished without favorites")
  expect Set.of(favored) == Set.of(without)
  expect favored.map(each => (each.cost, each.reach))
    == without.map(each => (each.cost, each.reach))
}

test "a limit gives the start of the whole list, however it's searched" (seed: u64, budget: u8) {
  case = each_case(seed)
  whole = whole_list(case) else return
  if whole.is_empty() or whole.any(repair => repair.cost > case.max_cost) { return }
  limit = 1 + Int(budget) / 8 % whole.size
  full = full_budget(case)
  budgets: List<Size> = List.filled(full, each(1 + Int(budget) % 8, full))
  limited = run(case.limited_to(limit), budgets, each(Fingerprints.exact, :absent))
  expect limited.repairs() == whole[..limit]
}

test "favorites change no place to resume, and no repair that a budget finds" (
  seed: u64,
  budget: u8,
) {
  case = each_case(seed).limited_to(1 << 56)
  favored = run(case, [budget])
  without = run(Case { ..case, favorites: [] }, [budget])
  expect Set.of(favored.repairs()) == Set.of(without.repairs())
  if favored.outcome is not :repaired(_) { expect favored.outcome == without.outcome }
}

test "looking back never makes the first repair costlier, or get less far" (seed: u64) {
  case = each_case_looking_back(seed)
  shorter = finished_run(case.keeping(each(0, case.earlier / 2))) else return
  without = shorter.repairs().first() else return
  longer = finished_run(case) else return
  best = longer.repairs().first() else panic("a repair was lost")
  expect (best.cost, -best.reach) <= (without.cost, -without.reach)
}

test "a run fails if any earlier token is rejected" (seed: u64, budget: u8) {
  valid = each_case(seed)
  accepted = valid.accepted(valid.start, 0)
  if accepted >= valid.tokens.size { return }
  case = Case { ..valid, earlier: each(accepted + 1, valid.tokens.size) }
  var fake = parser_for(case), search = search_for(case)
  with Parser = edit fake {
    expect search.run(origin, each(0, Int(budget)), () => false) fails InconsistentParser {}
  }

  expect fake.copies.is_empty()
}
