import test_tabs { css, open_tab }
import ./page_steps {
  counts_of, drawn_in, headline_of, new_readers_of, open_pasted, open_sample, open_with,
}

with test_tabs

test "the made-up pair opens at a headline that agrees with the counts" {
  tab = open_tab("/")
  tab.click("Open the made-up pair")
  expect headline_of(tab)
    == "3 addresses would bounce, 2 would loop and 5 would reach different people"
  expect tab.texts(css(".count"))
    == ["3 Bouncing", "2 Looping", "5 Rerouted", "2 New", "11 Unchanged"]
  expect tab.count(css(".count svg")) == 23
  expect tab.count(css(".count[data-verdict=rerouted] svg")) == 5
}

test "the example in README.md gives the headline and the new reader that it shows" {
  set_time_limit(120s)
  old_text = """
    ann@example.com       mailbox
    bo@example.com        mailbox
    invoices@example.com  alias    ann@example.com
    sales@example.com     group    bo@example.com
    """
  new_text = """
    ann@example.com       deleted
    bo@example.com        mailbox
    invoices@example.com  alias    ann@example.com
    sales@example.com     group    bo@example.com, cy@partner.example
    """
  tab = open_pasted(old_text, new_text)
  tab.click("Follow the mail")
  expect headline_of(tab) == "2 addresses would bounce and 1 would reach different people"
  expect drawn_in(tab) == "invoices@ ann@ sales@"
  expect tab.texts(css(".new-readers li")) == ["cy@partner.example Outside Gets mail for sales@."]
}

test "nothing is compared until both exports can be read in full" {
  tab = open_tab("/")
  tab.type("Old host's export", "a@x.test mailbox")
  expect tab.is_disabled("Follow the mail")
  tab.type("New host's export", "a@x.test mailbox\nb@x.test forward spy")
  expect tab.is_disabled("Follow the mail") and tab.is_disabled("Findings")
  tab.type("New host's export", "A@x.test mailbox")
  tab.click("Follow the mail")
  expect headline_of(tab) == "1 address is unchanged"
  expect tab.is_visible("Nobody would start receiving mail")
}

test "an unreadable line in the old export stops the comparison too" {
  tab = open_with("a@ mailbox / b@ forward spy", "a@ mailbox")
  expect tab.is_disabled("Follow the mail") and tab.is_disabled("Findings")
}

test "every new reader is called out, with outsiders first" {
  tab = open_sample()
  expect tab.is_visible("3 inboxes would start receiving mail")
  expect new_readers_of(tab) == ["oskar@homemail.example", "june@", "nadia@"]
  expect tab.texts(css(".new-readers li .kicker")) == ["Outside"]
  expect tab.texts(css(".new-readers li p")) == [
    "Gets mail for oskar@ and sales@.",
    "Gets mail through a catch-all for felix@, hr@ and any unlisted address.",
    "Gets mail for careers@.",
  ]
}

test "the box of new readers is never cut short, and has those who only get their own mail" {
  people = List.filled_by(120, i => "p{i}@")
  tab = open_with("a@ mailbox", people.map(name => "{name} mailbox").join(" / "))
  expect tab.is_visible("120 inboxes would start receiving mail")
  expect new_readers_of(tab) == people
}

test "with many addresses, an envelope stands for several" {
  people = List.filled_by(130, i => "p{i}@ mailbox").join(" / ")
  tab = open_with("{people} / a@ mailbox", people)
  expect counts_of(tab) == "1 0 0 0 130"
  expect tab.has_text(css(".scale"), "Each envelope is up to 7 addresses.")
  expect tab.count(css(".count svg")) == 1 + 19
}

test "the envelopes keep to three rows, at any width" {
  set_time_limit(120s)
  people = List.filled_by(each(21, 22, 120), i => "p{i}@ mailbox").join(" / ")
  tab = open_with(people, people)
  for width in [360, 600, 970, 1280] {
    tab.resize(width, 800)
    block = tab.bounding_box(css("[data-verdict=unchanged] .envelopes"))
    envelope = tab.bounding_box(css("[data-verdict=unchanged] .envelopes svg:first-child"))
    expect block.height < 4.0 * envelope.height
  }
}

test "the box of new readers says that it has more exactly when some are out of sight" {
  set_time_limit(120s)
  size = each(4, 5)
  tab = open_with("a@ mailbox", List.filled_by(size, i => "p{i}@ mailbox").join(" / "))
  list = tab.bounding_box(css(".new-readers ul"))
  last = tab.bounding_box(css(".new-readers li:last-child"))
  expect (last.y + last.height > list.y + list.height + 1.0) == (size == 5)
  if size == 4 {
    expect tab.count(css(".more")) == 0
  } else {
    expect tab.is_visible("More readers below. Scroll for all 5.")
    tab.scroll_by(css(".new-readers ul"), 0, 500)
    expect tab.is_visible("More readers above. Scroll for all 5.")
  }
}
