// Compaction only shows in the search for pairs, so pairs.tests checks it.

// Returns tests that make any suite's solos be compacted.
pub fn scatterers() -> Text {
  var text = "global spare"
  for n in 0..=max_addresses {
    text.add("; test scatters{n}; alloc r0, {1 + n}; alloc r0, 1; store spare, r0; end")
  }

  text
}
