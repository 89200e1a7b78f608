// The two layers that characters are drawn in.

// What scenery doesn't hide is in view. What it hides of a party member is a ghost, which is
// stippled: it has every other pixel, like one color of a chessboard that's fixed to the painting.
pub type Layer = ghost | in_view
