// The two exports, exactly as they were pasted. They're kept in this browser.
import json { Json }
import storage
import ../rules/export
import ../rules/sample
import ./work

const key = "exports"

data Pasted { old_text: Text = "", new_text: Text = "" }
Pasted is Json

live store = storage.slot(key, Pasted {})
live keeper = work.keeper(key, @store)

pub live old_text = @store.value.old_text
pub live new_text = @store.value.new_text
pub live old_export = export.read(@old_text)
pub live new_export = export.read(@new_text)

pub live is_empty = @old_text.is_blank() and @new_text.is_blank()
pub live is_sample = @old_text == sample.old_text and @new_text == sample.new_text
pub live are_usable = @old_export.is_usable() and @new_export.is_usable()

pub fn set_old(text: Str) { @store.change(pasted => pasted.old_text = text) }
pub fn set_new(text: Str) { @store.change(pasted => pasted.new_text = text) }

pub live has_own_work = not (@is_empty or @is_sample) or @keeper.has_leftovers

pub fn clear() { @keeper.erase(Pasted {}) }
