// A set of facts, indexed so that an argument can find the third event that it needs.

import bitset { BitSet }
import ./facts { Fact, Relation }

// A fact whose events may be left blank, as none. A blank stands for the argument's third event.
pub data Premise { relation: Relation, first: Str?, second: Str? }

pub spec fn Premise.about(self, via: Str) -> Fact {
  Fact { relation: @relation, first: @first else via, second: @second else via }
}

pub type Knowledge {
  // A name's number is its position here.
  names: Set<Str>,

  // The numbers of the events that make each premise a known fact.
  fillers: Map<Premise, BitSet>,
}
  // However a fact is looked up, it's one that was added.
  claim every premise, numbers in @fillers {
    every number: Int {
      if numbers.has(number) {
        0 <= number < @names.size and @has(premise.about(@names.key_at(number)))
      }
    }
  }

pub fn Knowledge.new() -> Knowledge {
  claim every fact: Fact { not result.has(fact) }

  Knowledge { names: Set(), fillers: Map() }
}

pub fn Knowledge.has(self, fact: Fact) -> Bool {
  @is_filled_by(Premise { relation: fact.relation, first: fact.first, second: none }, fact.second)
}

fn Knowledge.is_filled_by(self, premise: Premise, name: Str) -> Bool {
  @fillers.get(premise) is some(numbers)
    and @names.position(name) is some(number)
    and numbers.has(number)
}

// Whether some event makes both premises known facts. This tries 64 events at a time.
pub fn Knowledge.has_both(self, a: Premise, b: Premise) -> Bool {
  claim if result {
    any via: Str { @has(a.about(via)) and @has(b.about(via)) }
  }

  @fillers.get(a) is some(for_a) and @fillers.get(b) is some(for_b) and for_a.has_any(for_b)
}

pub fn Knowledge.add(edit self, fact: Fact) {
  from fact

  claim every other: Fact { @has(other) == (other == fact or (old self).has(other)) }

  Fact { relation, first, second } = fact
  @fill(Premise { relation, first, second: none }, second)
  @fill(Premise { relation, first: none, second }, first)
  if first == second {
    @fill(Premise { relation, first: none, second: none }, first)
  }
}

fn Knowledge.fill(edit self, premise: Premise, name: Str) {
  from premise, name

  // A premise with just its second event blank is what makes a fact known. The others index it.
  proved require (premise.first is not none and premise.second is none) or @has(premise.about(name))

  claim every other: Premise {
    every via: Str {
      @is_filled_by(other, via)
        == ((other == premise and via == name) or (old self).is_filled_by(other, via))
    }
  }

  @names.add(name)
  number = @names.position(name) else panic("the name was just added")
  @fillers.get_or_insert(premise, BitSet()).add(number)
}
