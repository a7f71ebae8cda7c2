// The box that calls out everyone who would start receiving mail.
import ../rules/callouts
import ../state/comparison

const addresses_named = 6

pub view NewReaders(on.choose: Text) {
  live people = callouts.all(comparison.hosts, comparison.report)

  <aside class="new-readers" class.quiet={@people.is_empty()} aria-label="New readers">
    <h2>{callouts.heading(@people.size)}</h2>
    if @people.is_empty() {
      <p class="muted">
        "No inbox gets anything that it didn't get before, even through a catch-all."
      </p>
    } else {
      <ul tabindex="0" aria-label="Who they are">
        for callout in @people {
          <li>
            <button class="link" on.click={on.choose(callout.reader)}>
              <b>{comparison.hosts.short(callout.reader)}</b>
            </button>
            if callout.is_outside { " " <span class="kicker">"Outside"</span> }
            <p>{callout.sentence(comparison.hosts.home, addresses_named)}</p>
          </li>
        }
      </ul>
    }
  </aside>
}
