// The results, laid out as a newspaper graphic.
import ../rules/domains
import ../rules/headline
import ../rules/shortlist { Query }
import ../rules/words
import ../state/browsing
import ../state/comparison
import ../state/moving
import ../state/pasted
import ./address_list { AddressList }
import ./new_readers { NewReaders }
import ./tally { Tally }

pub view FindingsScreen() {
  var is_undecided_only = false

  // That's all of them, even those that she has accepted or that need no decision.
  fn show_all(query: Query) {
    @is_undecided_only = false
    browsing.show(query)
    Window.scroll_to("addresses")
  }

  <div class="front">
    <div>
      <Headline on.choose={show_all(value)}/>
      <Tally/>
    </div>
    <NewReaders on.choose={show_all(value)}/>
  </div>
  <AddressList is_undecided_only={edit @is_undecided_only}/>
}

view Headline(on.choose: Query) {
  live clauses = headline.clauses(comparison.report)

  <header class="headline">
    <p class="kicker muted">
      if pasted.is_sample { "A made-up customer · " }
      fixes = comparison.remaining_changes.size
      if fixes == 0 {
        "If the mail moved now"
      } else {
        "With your {words.counted(fixes, "fix", "fixes")}"
      }
    </p>
    <h1>
      for i, clause in @clauses {
        {words.joint(i, @clauses.size)}
        <span data-verdict={clause.verdict}>{clause.wording(i == 0)}</span>
      }
    </h1>
    <p class="standfirst">
      "{headline.standfirst(comparison.report)} "
      <b class="progress" role="status">
        {headline.progress(comparison.open_count, comparison.accepted_count)}
      </b>
    </p>
    if comparison.already_broken_count > 0 {
      <p class="already-broken">
        <button class="link" on.click={on.choose(:already_broken)}>
          {headline.already_broken(comparison.already_broken_count)}
        </button>
      </p>
    }
    if not comparison.set_aside.is_empty() {
      <p class="set-aside">
        <b>{words.fixes_set_aside(comparison.set_aside.size)}</b>
        ", and not in these findings. "
        <button class="link" on.click={browsing.go_to(:changes)}>"See why"</button>
      </p>
    }
    if not comparison.renames.is_empty() {
      <p class="renames">
        <b>{comparison.renames.applied_count()}</b>
        if not comparison.renames.idle.is_empty() { ", and {comparison.renames.idle_count()}" }
        ". "
        <button class="link" on.click={browsing.go_to(:changes)}>"See which"</button>
      </p>
    }
    if domains.note(moving.all_domains) is some(note) { <p class="scope">{note}</p> }
  </header>
}
