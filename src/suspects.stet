// Finds the objects that broke each of many rules, without trying every rule on every object.
//
// With 1,000 routes there are half a million rules that no request has two of them. Each is about
// many requests, but only one that has both of its events can break it. So the rules that share
// their first event are taken together, and one pass over its objects finds all of their suspects.

part of blames

// Returns the scope of the objects that could have broken the rule in this run.
fn scope_in(run: Trace, rule: Rule) -> Scope { scope_of(rule.kind, :could_break(run.ending)) }

// A short trace lacks most events, so this sets most of a large model aside at once.
fn has_suspects(rule: Rule, sort: Str, run: Trace) -> Bool {
  proved require rule.sort == sort

  claim result or rule.holds_in(run)

  objects = run.objects_of(sort)
  proof scopes.scopes_miss_nothing(rule, objects.histories)
  not scope_in(run, rule).is_plainly_empty(rule, objects)
}

fn group_of(rule: Rule) -> (Str?, Str) { (rule.sort, rule.first) }

// Fills in the blame for the habits at these positions, which share a sort and a first event.
fn blame_group(
  edit found: [Blame?],
  alike: [Int],
  sort: Str,
  first: Str,
  habits: [Habit],
  run: Trace,
) {
  proved require found.size == habits.size
  proved require every at in alike {
    0 <= at < habits.size and habits[at].rule.sort == sort and habits[at].rule.first == first
  }

  proved require every at in alike {
    found[at] is none or is_judged(found[at], habits[at].rule, run)
  }

  claim every at in alike { is_judged(found[at], habits[at].rule, run) }
  claim every at in 0..habits.size { alike.has(at) or found[at] == (old found)[at] }

  objects = run.objects_of(sort)
  sharers = sharers_of(first, seconds_of(alike, habits, run), objects)
  repeaters = if run.ending is :cut_short { repeaters_of(first, objects) } else { [] }
  for done, at in alike {
    invariant every other in 0..habits.size {
      alike.has(other) or found[other] == (old found)[other]
    }

    invariant every other in alike {
      (found[other] is none and not alike[..done].has(other))
        or is_judged(found[other], habits[other].rule, run)
    }

    rule = habits[at].rule
    culprits = rule.culprits(sort, run, suspects_of(rule, run, objects, sharers, repeaters))
    if not culprits.is_empty() { found[at] = :objects(culprits) }
  }
}

// Returns the members of the rule's scope. Two of the scopes take a pass over the objects that have
// the rule's first event, so its group has made those already.
fn suspects_of(
  rule: Rule,
  run: Trace,
  objects: Objects,
  sharers: Sharers,
  repeaters: [Int],
) -> List<Int> {
  spec holders = objects.holders_of(rule.first)

  proved require every history in objects.histories { history.ending == run.ending }
  proved require run.ending is :complete or are_repeaters(repeaters, rule.first, objects.histories)
  proved require lists_only(sharers, holders)
  proved require if scope_in(run, rule) is :with_both {
    lists_all(sharers, holders, rule.second, objects.histories)
  }

  claim are_suspects(result, rule, objects.histories)

  members: List<Int> = match scope_in(run, rule) {
    :with_both => listed(sharers, rule.second)
    :with_second_or_two_firsts => objects.union_with_holders_of(rule.second, repeaters)
    scope => scope.members(rule, objects)
  }

  prove scope_in(run, rule).is_within(members, rule, objects.histories)
  proof scopes.scopes_miss_nothing(rule, objects.histories)
  members
}

// Returns the second events of the habits at these positions, where it takes both to break one.
fn seconds_of(alike: [Int], habits: [Habit], run: Trace) -> Set<Str> {
  from habits

  claim every at in alike {
    if scope_in(run, habits[at].rule) is :with_both { result.has(habits[at].rule.second) }
  }

  with_both = alike.filter(at => scope_in(run, habits[at].rule) is :with_both)
  Set.of(with_both.map(at => habits[at].rule.second[..]))
}

// The numbers of the objects that have one event, by the other events that they have.
type Sharers = Map<Str, List<Int>>

fn listed(sharers: Sharers, second: Str) -> [Int] {
  from sharers

  if sharers.get(second) is some(numbers) { numbers } else { [] }
}

fn sharers_of(first: Str, seconds: Set<Str>, objects: Objects) -> Sharers {
  spec holders = objects.holders_of(first)

  claim lists_only(result, holders)
  claim every second in seconds { lists_all(result, holders, second, objects.histories) }

  var sharers = Sharers()
  for done, number in objects.holders_of(first) {
    invariant lists_only(sharers, holders)
    invariant every name in seconds { lists_all(sharers, holders[..done], name, objects.histories) }

    names = names_among(seconds, objects.histories[number])
    for next, second in names {
      invariant lists_only(sharers, holders)
      invariant every name in seconds {
        lists_all(sharers, holders[..done], name, objects.histories)
      }

      invariant every name in names[..next] { listed(sharers, name).has(number) }

      sharers.get_or_insert(second, []).push(number)
    }
  }

  sharers
}

// Either side may have thousands of names, so this goes through the one that has fewer.
fn names_among(names: Set<Str>, history: Trace) -> List<Str> {
  claim every name in names {
    if history.positions.has(name) { result.has(name) }
  }

  if names.size < history.positions.size {
    return names.keys().filter(name => history.positions.has(name))
  }

  history.positions.filter_map((name, _) => if names.has(name) { name[..] } else { none })
}
