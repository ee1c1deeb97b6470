// People tire of sorting beyond this, and begin to put cards anywhere.
pub const max_hand_size = 40
