// The list of renames, exactly as it was typed. It's kept in this browser, apart from the exports.
import json { Json }
import storage
import ../rules/renames
import ./work

const key = "renames"

data Typed { text: Text = "" }
Typed is Json

live store = storage.slot(key, Typed {})
live keeper = work.keeper(key, @store)

pub live text = @store.value.text
pub live list = renames.read(@text)

pub fn set(typed: Str) { @store.set(Typed { text: typed }) }

pub live has_own_work = not @text.is_blank() or @keeper.has_leftovers

pub fn clear() { @keeper.erase(Typed {}) }
