// The list of renames, exactly as it was typed. It's kept in this browser, apart from the exports.
import json { Json }
import storage
import ../rules/renames

data Typed { text: Text = "" }
Typed is Json

live store = storage.slot("renames", Typed {})

pub live is_unreadable = @store.is_unreadable
pub live text = @store.value.text
pub live list = renames.read(@text)

pub fn set(typed: Str) { @store.set(Typed { text: typed }) }
