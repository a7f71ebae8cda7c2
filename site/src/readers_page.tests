// Pressing a new reader.
import test_tabs { BrowserTab, css }
import ./page_steps { drawn_in, open_saved, open_with, search_box }
import ./rules/busy_hosts
import ./rules/export
import ./rules/model
import ./rules/words

with test_tabs

fn open_with_ann_and_joann() -> BrowserTab {
  shared = "ann@ mailbox / bo@ mailbox / joann@ mailbox / bills@ alias pay@"
  open_with(
    "{shared} / pay@ group bo@ / hr@ group bo@",
    "{shared} / pay@ group bo@ ann@ / hr@ group bo@ joann@",
  )
}

test "accepting all of a new reader's mail accepts nobody else's" {
  tab = open_with_ann_and_joann()
  tab.click("ann@")
  expect drawn_in(tab) == "bills@ pay@"
  expect tab.is_visible("2 addresses whose mail ann@ would start getting")
  tab.click("Accept all 2")
  tab.click("Show all differences")
  tab.click("Only undecided")
  expect drawn_in(tab) == "hr@"
}

test "pressing a new reader shows their accepted mail too, whatever was chosen before" {
  tab = open_with_ann_and_joann()
  for control in ["Accept pay@", "Only undecided", "3 Unchanged", "ann@"] { tab.click(control) }
  expect drawn_in(tab) == "bills@ pay@"
}

test "a search that's typed after pressing a reader still finds any text" {
  tab = open_with_ann_and_joann()
  tab.click("ann@")
  tab.type(search_box, "ann@")
  expect drawn_in(tab) == "ann@ bills@ pay@ hr@ joann@" and tab.is_visible("5 addresses found")
}

test "pressing any new reader shows just the mail that the model says they'd gain" {
  set_time_limit(120s)
  hosts = busy_hosts.from_seed(u32(each(0..8)))
  outcomes = model.outcomes(hosts)
  tab = open_saved(export.write(hosts.before.rows), export.write(hosts.after.rows))
  for reader in Set.of(outcomes.values().flat_map(outcome => outcome.gained().keys())) {
    tab.click(hosts.short(reader))
    gained = outcomes.keys().filter(address => outcomes[address].gained().has(reader))
    expect tab.texts(css("#addresses h3")).sorted()
      == gained.map(address => words.name(address, hosts.home)).sorted()
  }
}
