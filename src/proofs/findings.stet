part of findings

spec fn follow_the_register(found: [Finding]) -> Bool {
  every later in 0..found.size {
    every earlier in 0..later {
      found[earlier].brand.line_number < found[later].brand.line_number
    }
  }
}

spec fn outranks(a: Finding, b: Finding) -> Bool {
  a.clash.difference().rank() < b.clash.difference().rank()
}

proof fn sorting_keeps_ties_in_order(sorted: [Finding], unsorted: [Finding]) {
  require follow_the_register(unsorted)
  require sorted.sorted((a, b) => outranks(a, b)),
    keeps_ties(sorted, unsorted, (a, b) => outranks(a, b))
  claim are_in_order(sorted)

  prove every later in 0..sorted.size {
    every earlier in 0..later { sorted[earlier].comes_before(sorted[later]) }
  } by {
    tied_items_kept_order(sorted, unsorted, earlier, later, (a, b) => outranks(a, b))
  }
}
