// How all three rivals play, from the deal to the end.
pub type Style = usual | gentle
