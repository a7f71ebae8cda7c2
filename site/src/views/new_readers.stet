// The box that calls out everyone who would start receiving mail.
import icons { Icon }
import ../rules/callouts { Callout }
import ../rules/shortlist { Query }
import ../state/comparison

const addresses_named = 6

// The style sheet makes any longer list overflow, so nothing has to be measured.
const most_without_scrolling = 4

pub view NewReaders(on.choose: Query) {
  live people = callouts.all(comparison.hosts, comparison.report)
  live expected_count = comparison.report.expected.size

  <aside class="new-readers" class.quiet={@people.is_empty()} aria-label="New readers">
    if not @people.is_empty() {
      <h2>{callouts.heading(@people.size)}</h2>
      <People key={@people.size} people={@people} on.choose={on.choose(:new_reader(value))}/>
    } else if @expected_count == 0 {
      <h2>{callouts.heading(0)}</h2>
      <p class="muted">
        "No inbox gets anything that it didn't get before, even through a catch-all."
      </p>
    }
    if @expected_count > 0 {
      <p class="renamed">
        <button class="link" on.click={on.choose(:expected)}>
          {callouts.renamed_line(@expected_count)}
        </button>
      </p>
    }
  </aside>
}

view People(people: [Callout], on.choose: Text) {
  var is_at_end = false

  live scrolls = people.size > most_without_scrolling

  <ul
    class.scrolls={@scrolls}
    tabindex="0"
    aria-label="Who they are"
    on.scroll={@is_at_end = event.distance_to_bottom < 2.0}
  >
    for callout in people {
      <li>
        <button class="link" on.click={on.choose(callout.reader)}>
          <b>{comparison.hosts.short(callout.reader)}</b>
        </button>
        if callout.is_outside { " " <span class="kicker">"Outside"</span> }
        <p>{callout.sentence(comparison.hosts.home, addresses_named)}</p>
      </li>
    }
  </ul>
  if @scrolls {
    <p class="more">
      <Icon name={if @is_at_end { icons.arrow_up } else { icons.arrow_down }}/>
      "More readers {if @is_at_end { "above" } else { "below" }}. "
      "Scroll for all {people.size.with_commas()}."
    </p>
  }
}
