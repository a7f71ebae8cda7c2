// What the saved parts of her work share. Each has a file of its own, and desk.stet lists them.
import json { Json }
import storage

live store = storage.slot("begun", 0)

// Goes up each time that she starts over. It's saved so that every tab hears of that, and drops the
// undo steps that could bring her erased work back.
pub live number = @store.value

pub fn count_another() { @store.change(count => count += 1) }

// Looks after all that the browser has under one slot's key, whether or not the slot can read it.
pub helper keeper<T: Json + Copy + Owned>(key: Str, slot: storage.slot<T>) {
  // Where a slot keeps a copy of a text that it couldn't read in full, when it saves over it.
  live spare_keys: List<Text> = ["{key}.unread", "{key}.replaced"]

  // Whether there's work that another version of the page saved, and that this one can't show.
  pub var has_leftovers = false

  task look_for_leftovers {
    restart on @number

    @has_leftovers =
      slot.is_unreadable or @spare_keys.any(spare => Storage.get(:local, spare) is not none)
  }

  // The slot is given `blank` too, since it keeps a value that the browser refused to save.
  pub fn erase(blank: T) {
    for saved in @spare_keys + [Text(key)] { _ = Storage.set(:local, saved, none) }
    slot.set(blank)
  }
}
