// Shows that a rule's suspects include each object that broke it.

part of blames

spec fn lists_only(sharers: Sharers, holders: [Int]) -> Bool {
  every _, numbers in sharers {
    every number in numbers { holders.has(number) }
  }
}

// Whether each of these objects that has the name is listed under it.
spec fn lists_all(sharers: Sharers, holders: [Int], name: Str, histories: [Trace]) -> Bool {
  every number in holders {
    if histories[number].positions.has(name) { listed(sharers, name).has(number) }
  }
}
