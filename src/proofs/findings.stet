part of findings

spec fn follow_the_register(found: [Finding]) -> Bool {
  every later in 0..found.size {
    every earlier in 0..later {
      found[earlier].brand.line_number < found[later].brand.line_number
    }
  }
}
