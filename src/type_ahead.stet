// The keys that have been read from the terminal, but haven't reached the view yet.

pub shared port TypeAhead = TypeAheadState { add_keys, hand_over_keys, has_keys }

pub type TypeAheadState {
  unread: List<u8> = [],
  // The widgets run their timers before the keys that they last read, and then read again.
  are_keys_in_hand: Bool = false,
}

pub fn TypeAheadState.new() -> TypeAheadState { TypeAheadState {} }

fn TypeAheadState.add_keys(edit self, keys: [u8]) { @unread.extend(keys) }

fn TypeAheadState.hand_over_keys(edit self, max_bytes: Size) -> List<u8> {
  keys = copy @unread.first_items(max_bytes)
  @unread.remove_range(0, keys.size)
  @are_keys_in_hand = not keys.is_empty()
  keys
}

fn TypeAheadState.has_keys(self) -> Bool { @are_keys_in_hand or not @unread.is_empty() }
