// Where the two exports are pasted.
import ../rules/rows { Kind }
import ../rules/sample
import ../rules/words
import ../state/boxes
import ../state/browsing
import ../state/comparison
import ../state/desk
import ../state/moving
import ../state/pasted
import ./domain_ticks { DomainTicks }
import ./paste_box { ExportBox, RenamesBox }
import ./route_figure { ColumnHeads, RouteFigure }

pub view ExportsScreen() {
  // The boxes begin with nothing to undo, each time that she comes here or starts over.
  task forget_edits { boxes.forget_steps() }

  <header class="opening">
    <h1>"The rows match. Does the mail?"</h1>
    <div>
      <p class="standfirst">
        "Paste the address lists of the old and the new mail host. This page follows every alias, "
        "group and forward to its last inbox, and compares who would really get each message."
      </p>
      <button class.primary={pasted.is_empty} on.click={desk.open_sample()}>
        "Open the made-up pair"
      </button>
    </div>
  </header>
  <section class="example" aria-label="An example">
    <p class="muted">"An example, from the made-up pair"</p>
    <ColumnHeads/>
    <RouteFigure figure={sample.showpiece()}/>
  </section>
  <div class="pair">
    <ExportBox box={:old_host} found={pasted.old_export}/>
    <ExportBox box={:new_host} found={pasted.new_export}/>
  </div>
  <div class="renames">
    <RenamesBox/>
    <div class="about muted">
      <p>
        "If a mailbox has a new address, write the old one and then the new, and they count as one "
        "reader. A line with *@ on both sides renames a whole domain's mailboxes."
      </p>
      <p>"The page never guesses a rename, and a wrong one can hide a new reader."</p>
    </div>
  </div>
  if not moving.all_domains.is_empty() { <DomainTicks/> }
  <p class="go">
    <button
      class.primary={moving.is_ready}
      disabled={not moving.is_ready}
      on.click={browsing.go_to(:findings)}
    >
      "Follow the mail"
    </button>
    fixes = comparison.remaining_changes.size
    if pasted.are_usable and moving.obstacle is some(why) {
      <span class="danger" role="status">{why}</span>
    } else if fixes > 0 {
      <small>"The findings will include your {words.counted(fixes, "fix", "fixes")}."</small>
    }
  </p>
  <FormatGuide/>
}

view FormatGuide() {
  <section class="guide ruled">
    <div>
      <h2 class="kicker">"The paste format"</h2>
      <p>
        "Each line has an address, its kind, and the addresses that its mail goes on to. Spaces, "
        "tabs, commas and semicolons all separate them, so CSV and spreadsheet cells work. "
        "A group can take one line for each member, and a # with a space after it starts a comment."
      </p>
      <p>"What you paste stays in this browser, and is never sent anywhere."</p>
    </div>
    <dl>
      for kind in Kind.all {
        <dt>{kind.name}</dt>
        <dd>{kind.meaning}</dd>
      }
      <dt>"catch-all"</dt>
      <dd>"written *@example.com, takes mail for addresses with no row"</dd>
    </dl>
  </section>
}
