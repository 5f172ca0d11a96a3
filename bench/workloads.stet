// Runs of any size, for test/growth.py to count the package's work on.

import eventorder { Trace }
import random

// Returns good runs with this many names. Half of them come first, in any order, and then the rest.
pub fn two_phases(names: Int) -> List<Trace> {
  var rng = random.new(1)
  List.filled_by(20, index => {
    var first = numbered("compile", names / 2), second = numbered("test", names / 2)
    rng.shuffle(edit first)
    rng.shuffle(edit second)
    Trace.of("run {index}", first + second, name => name)
  })
}

fn numbered(word: Str, count: Int) -> List<Text> { List.filled_by(count, at => "{word} {at}") }
