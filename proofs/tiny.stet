// The lemma that shows that sorting a column doesn't change whether it's tiny.

part of tiny

pub proof fn tiny_in_any_order(a: [Number], b: [Number], width: Width, notations: [Notation]) {
  require is_permutation(a, b)
  claim ladder_for_tiny(a, width, notations) == ladder_for_tiny(b, width, notations)

  prove every notation in notations {
    is_tiny_in(notation, a, width) == is_tiny_in(notation, b, width)
  }
}
