// Pressing a new reader.
import test_tabs { BrowserTab, css }
import ./page_steps { drawn_in, open_with }

with test_tabs

fn open_with_ann_and_joann() -> BrowserTab {
  shared = "ann@ mailbox / bo@ mailbox / joann@ mailbox / bills@ alias pay@"
  open_with(
    "{shared} / pay@ group bo@ / hr@ group bo@",
    "{shared} / pay@ group bo@ ann@ / hr@ group bo@ joann@",
  )
}

test "accepting all of a new reader's mail accepts nobody else's" {
  tab = open_with_ann_and_joann()
  tab.click("ann@")
  expect drawn_in(tab) == "bills@ pay@"
  tab.click("Accept all 2")
  tab.click("Show all differences")
  tab.click("Only undecided")
  expect drawn_in(tab) == "hr@"
}
