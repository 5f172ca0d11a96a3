# eventorder
A Stet package that learns the order of events in good runs, and shows which of those habits a bad run broke. SPEC.md describes it, and NOTES.md has the rules that it must keep.
