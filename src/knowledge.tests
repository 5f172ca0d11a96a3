import ./plain { Letter }

// How many other events are numbered first, so that the letters fall in any word of a bit set.
type Crowd = Int where 0 <= it <= 130
type Pairs = List<(Letter, Letter)> where it.size <= 8

fn lead(first: Str?, second: Str?) -> Premise { Premise { relation: :leads, first, second } }

test "two premises are met just if some event meets both" (crowd: Crowd, pairs: Pairs) {
  others = List.filled_by(crowd, number => "other {number}")
  var known = Knowledge()
  for name in others {
    known.add(Fact { relation: :leads, first: name, second: name })
  }

  for (a, b) in pairs {
    known.add(Fact { relation: :leads, first: a.name, second: b.name })
  }

  for a in Letter.all {
    expect known.has_both(lead(none, a.name), lead(none, none))
      == Letter.all.any(via => pairs.has((via, a)) and pairs.has((via, via)))
    for b in Letter.all {
      expect known.has_both(lead(a.name, none), lead(none, b.name))
        == Letter.all.any(via => pairs.has((a, via)) and pairs.has((via, b)))
    }
  }
}
