// The lemma behind `no_crack`.

part of polygon

// A path that follows another meets the edges of both, and the one between them.
proof fn joined(a: [Point], b: [Point], x: Int, y: Int) {
  require a.size > 0, b.size > 0
  claim is_met_oddly(a + b, x, y)
    == ((is_met_oddly(a, x, y) != is_met(a[a.size - 1], b[0], x, y)) != is_met_oddly(b, x, y))

  if b.size > 1 { joined(a, b[..b.size - 1], x, y) }
}
