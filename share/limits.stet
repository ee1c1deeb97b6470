// People tire of sorting beyond this, and begin to put cards anywhere.
pub const max_hand_size = 40

// A study of this size already has over 11,000 pairs, in a table that someone has to read.
pub const max_cards = 150
