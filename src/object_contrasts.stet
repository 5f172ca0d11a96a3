// Chooses a good object to show beside each rule that an object broke.

part of contrasts

// The search for one blamed object's contrasts. It may have broken thousands of rules, so what's
// found for one of them is kept for the next.
pub type ObjectSearch {
  sort: Str,
  patterns: read Patterns,

  // How often the blamed history has each of the patterns' names.
  blamed: Map<Int, Int>,

  // How far each pattern is from the blamed history, and those that meet each need, closest first.
  distances: Map<Int, Int> = Map(),
  candidates: Candidates = Map(),
}

pub fn ObjectSearch.new(blamed: Trace, sort: Str, patterns: Patterns) -> ObjectSearch {
  ObjectSearch { sort, patterns, blamed: Map.of_pairs(patterns.counts_in(blamed)) }
}

// Returns the object that's most like the blamed one, of those that keep the rule in a run that
// supports it. Of those that tie, it's the first.
pub fn ObjectSearch.choose(edit self, habit: Habit, good_runs: [Trace]) -> Contrast {
  from habit

  proved require habit.rule.sort == @sort, habit.evidence.is_for(habit.rule, good_runs)

  claim result.shows(habit.rule, good_runs)

  need = Need.of(habit.rule, @patterns.holders)
  if not @candidates.has(need) { @rank(need) }
  (index, number) = @closest_keeper(habit, @candidates[need], good_runs)
    else panic("every habit is supported by a good run")

  objects = good_runs[index].objects_of(@sort)
  history = objects.histories[number]
  marks = witnesses(habit.rule, history)
  Contrast {
    index,
    label: good_runs[index].label,
    positions: marks.map(mark => objects.places[number][mark]),
    excerpt: wording.excerpt(history, marks),
    id: history.label,
  }
}

fn ObjectSearch.rank(edit self, need: Need) {
  from need

  for pattern in lookup(@patterns.holders, need.name) {
    if not @distances.has(pattern) { @distances[pattern] = @patterns.distance(pattern, @blamed) }
  }

  @candidates[need] =
    need.closest_first(@patterns.holders, @patterns.endings, pattern => @distances[pattern])
}

fn ObjectSearch.closest_keeper(
  self,
  habit: Habit,
  candidates: [Int],
  good_runs: [Trace],
) -> Place? {
  proved require habit.rule.sort == @sort, habit.evidence.is_for(habit.rule, good_runs)

  claim if result is some(place) { is_keeper(place, habit.rule, @sort, good_runs) }

  with_other = lookup(@patterns.holders, needed_events(habit.rule, @patterns.holders).1)
  var closest: (Int, Place)? = none, unsupportive = Set<Int>()
  for pattern in candidates {
    // A pattern's first keeper may be in a late run, so one that's as close could still beat it.
    if closest is some(found) and found < (@distances[pattern], @patterns.places[pattern][0]) {
      break
    }

    if not is_holder(pattern, with_other) { continue }
    place = first_keeper(habit, @sort, @patterns.places[pattern], good_runs, edit unsupportive)
      else continue
    rival = (@distances[pattern], place)
    closest = min(closest else rival, rival)
  }

  closest?.1
}

// Returns the first of one pattern's places whose history and run both support the rule.
// `unsupportive` holds the runs that are known not to, so that none is judged again.
fn first_keeper(
  habit: Habit,
  sort: Str,
  places: [Place],
  good_runs: [Trace],
  edit unsupportive: Set<Int>,
) -> Place? {
  proved require habit.rule.sort == sort, habit.evidence.is_for(habit.rule, good_runs)

  claim if result is some(place) { is_keeper(place, habit.rule, sort, good_runs) }

  for (index, number) in places {
    good = good_runs[index]
    history = good.objects_of(sort).histories[number]
    if habit.rule.verdict_along(history) is not :kept { return none }
    if unsupportive.has(index) { continue }
    if others_agree(habit, sort, good) { return (index, number) }
    unsupportive.add(index)
  }

  none
}

// Whether a good run supports the rule, given that one of its objects does. It may have a million
// others, so they're only judged as a last resort.
fn others_agree(habit: Habit, sort: Str, good: Trace) -> Bool {
  proved require habit.rule.sort == sort, if habit.is_strict() { habit.rule.holds_in(good) }
  proved require any history in good.histories(sort) { habit.rule.is_supported_along(history) }

  claim result == habit.rule.is_supported_by(good)

  rule = habit.rule
  may_wait = good.ending is :cut_short and rule.kind is :followed_by | :alternates
  proof rules.holding_is_support(rule, good.histories(sort))
  if habit.is_strict() and not may_wait { return true }
  if rule.kind is :excludes {
    with_both = good.objects_of(sort).holders_of_both(rule.first, rule.second)
    prove if with_both.first() is some(number) {
      not rule.holds_along(good.histories(sort)[number])
    }

    return with_both.is_empty()
  }

  rule.verdict(good) is :kept
}

spec fn is_keeper(place: Place, rule: Rule, sort: Str, good_runs: [Trace]) -> Bool {
  (index, number) = place
  0 <= index < good_runs.size
    and rule.is_supported_by(good_runs[index])
    and 0 <= number < good_runs[index].histories(sort).size
    and rule.is_supported_along(good_runs[index].histories(sort)[number])
}
