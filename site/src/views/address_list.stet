// The figures for the addresses that were asked for, a page at a time.
import icons { Icon }
import extra/data_table/pagination
import ../rules/figure { Figure }
import ../rules/finding { Finding }
import ../rules/shortlist { Query }
import ../rules/words
import ../state/browsing
import ../state/comparison
import ../state/decisions
import ./fix_dialog { FixDialog }
import ./route_figure { ColumnHeads, RouteFigure }

const page_size = 25

pub view AddressList(edit is_undecided_only: Bool) {
  var fixing: Text? = none

  live matches = shortlist.matching(comparison.hosts, comparison.report, browsing.query)
  live undecided =
    @matches.filter(address => decisions.current.leaves_open(comparison.report.findings[address]))
  live shown = if @is_undecided_only { @undecided } else { @matches }
  live unlisted = shortlist.unlisted(comparison.hosts, browsing.query.typed())

  <section id="addresses" aria-label="Addresses" tabindex="-1">
    <Toolbar
      count={@matches.size}
      undecided={@undecided}
      is_undecided_only={edit @is_undecided_only}
    />
    <ColumnHeads/>
    if @unlisted is some(found) {
      <RouteFigure figure={Figure(comparison.hosts, found)}>
        <small>"Not listed, so not counted"</small>
      </RouteFigure>
    } else if @shown.is_empty() {
      <p class="nothing">
        if @matches.is_empty() {
          "There's nothing to draw here. Pick a count above, or search for any address."
        } else {
          "None of these needs a decision."
        }
      </p>
    }
    <Pages key={browsing.query} addresses={@shown} on.fix={@fixing = value}/>
  </section>
  if @fixing is some(address) { <FixDialog address={address} on.close={@fixing = none}/> }
}

view Toolbar(count: Int, undecided: [Text], edit is_undecided_only: Bool) {
  live is_narrowed = browsing.query != :differences

  fn accept_all() {
    decisions.accept_all(undecided.map(address => comparison.report.findings[address]))
  }

  <header>
    <h2>{title(browsing.query, count)}</h2>
    if @is_narrowed {
      <button class="link" on.click={browsing.show_differences()}>"Show all differences"</button>
    }
    <label><input type="checkbox" checked={edit @is_undecided_only}/>"Only undecided"</label>
    if @is_narrowed and undecided.size > 1 {
      <button class="small" on.click={accept_all()}>
        "Accept all {undecided.size.with_commas()}"
      </button>
    }
    <input
      type="search"
      aria-label="Find an address or a reader"
      placeholder="Find an address or a reader"
      value={browsing.query.typed()}
      on.input={browsing.search(value)}
    />
  </header>
}

fn title(query: Query, count: Int) -> Text {
  match query {
    :search(text) if not text.is_blank() => "{words.address_count(count)} found"
    :differences | :search(_) => words.counted(count, "difference", "differences")
    :verdict(verdict) => "{count.with_commas()} {verdict.name}"
    :new_reader(reader) => {
      name = comparison.hosts.short(reader)
      "{words.address_count(count)} whose mail {name} would start getting"
    }
    :expected => words.counted(count, "expected address", "expected addresses")
    :already_broken => "{count.with_commas()} already broken"
  }
}

view Pages(addresses: [Text], on.fix: Text) {
  var wanted = 1

  // The list can shrink while its last page is open.
  live page_count = max(1, addresses.size.ceil_div(page_size))
  live current = min(@wanted, @page_count)

  for address in addresses.chunk_up_to(@current - 1, page_size) {
    found = comparison.report.findings.get(address) else continue
    <Entry found={found} on.fix={on.fix(address)}/>
  }

  if @page_count > 1 {
    <pagination.Pagination
      class="pages"
      page={@current}
      page_count={@page_count}
      on.change={
        @wanted = value
        Window.scroll_to("addresses")
      }
    />
  }
}

view Entry(found: Finding, on.fix) {
  live drawn = Figure(comparison.hosts, found)
  live is_accepted = decisions.current.accepts(found)

  <RouteFigure figure={@drawn} is_faded={@is_accepted}>
    <button class="small" aria-label="Fix {@drawn.name}" on.click={on.fix()}>"Fix…"</button>
    if found.is_expected {
      <small>"Needs no decision"</small>
    } else if found.is_already_broken {
      <small>"Already broken"</small>
    } else if found.needs_decision() {
      <button
        class="small"
        aria-label="Accept {@drawn.name}"
        aria-pressed={@is_accepted}
        on.click={
          if @is_accepted { decisions.reopen(found.address) } else { decisions.accept(found) }
        }
      >
        if @is_accepted { <Icon name={icons.check}/> "Accepted" } else { "Accept" }
      </button>
    }
  </RouteFigure>
}
