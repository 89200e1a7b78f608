import ./mask { Span }
import ./picture { Color, Picture }

// Lists each pixel as (y, x), in the order of the spans, and as many times as it occurs.
pub fn pixels_of(spans: [Span]) -> List<(Int, Int)> {
  expect spans.all(span => span.left < span.right)
  spans.flat_map(span => List.filled_by(span.right - span.left, i => (Int(span.y), span.left + i)))
}

// A space is clear, and any other character is an opaque color of its own.
pub fn picture_of(rows: [Str]) -> Picture {
  pixels =
    rows.flat_map(row => row.bytes.map(c => if c == ' ' { u32(0) } else { 0xff00_0000 | u32(c) }))
  Picture { width: rows[0].size, height: rows.size, pixels }
}

pub fn text_of(picture: Picture) -> List<Text> {
  picture.pixels.chunks(picture.width)
    .map(row => row.map(color => u8.wrap(color)).into_text_lossy())
}

// Each color counts by how much of it is seen: `over` by its alpha, and `under` by its own alpha in
// the part that `over` leaves.
pub fn plain_blend(over: Color, under: Color) -> Color {
  (top, bottom) = (over.be_bytes(), under.be_bytes())
  if top[0] == 0 { return under }

  seen_over = F64(top[0]) * 255.0
  seen_under = F64(bottom[0]) * F64(255 - top[0])
  seen = seen_over + seen_under
  var mixed = (seen / 255.0).round()
  for i in 1..4 {
    mixed = mixed * 256.0 + ((F64(top[i]) * seen_over + F64(bottom[i]) * seen_under) / seen).round()
  }

  u32(mixed.to_int() else panic("it has four bytes"))
}
