// What becomes of a fix when a fresh export is pasted.
import test_tabs { BrowserTab }
import ./page_steps { counts_of, new_readers_of, open_with, paste_new, try_suggestion }

with test_tabs

fn paying(members: Str) -> Text { "ann@ mailbox / bo@ mailbox / pay@ group {members}" }

fn open_with_pay_put_back() -> BrowserTab {
  tab = open_with(paying("ann@ bo@"), paying("ann@"))
  try_suggestion(tab, "pay@", "Put pay@ back as it was")
  tab
}

test "a finished fix doesn't hide a reader that a later export adds" {
  tab = open_with_pay_put_back()
  paste_new(tab, paying("bo@ ann@"))
  paste_new(tab, paying("bo@ ann@ spy@out.test"))
  expect new_readers_of(tab) == ["spy@out.test"] and counts_of(tab) == "0 0 1 0 2"
}
