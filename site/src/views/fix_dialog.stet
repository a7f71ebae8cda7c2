// Where she tries a fix for one address: a suggested one, or a row of her own.
import icons { Icon }
import widgets/dialog
import widgets/toasts
import ../rules/draft { Check, Draft, editable_on }
import ../rules/effect
import ../rules/figure { Figure }
import ../rules/finding
import ../rules/hosts { Hosts }
import ../rules/plan { Fix }
import ../rules/suggestions
import ../state/comparison
import ../state/decisions
import ./effect_note { EffectNote }
import ./route_figure { ColumnHeads, RouteFigure }
import ./row_editor { RowEditor }

pub view FixDialog(address: Str, on.close) {
  var written = Draft(comparison.hosts, address)

  live check = @written.check(comparison.hosts)
  live found = finding.examine(comparison.hosts, address)
  live previewed = preview(@check)
  live drawn = Figure(@previewed, finding.examine(@previewed, address))
  live ideas = suggestions.for_finding(comparison.hosts, @found)

  fn try_fix(fix: Fix) {
    outcome = effect.of(comparison.hosts, comparison.report, fix).summary(comparison.hosts.home)
    decisions.try_fix(fix)
    toasts.show(outcome)
    on.close()
  }

  <dialog.Dialog class="fix" aria-label="Try a fix" on.close={on.close()}>
    <header>
      <h2>"Try a fix for {@drawn.name}"</h2>
      <button class="ghost icon" aria-label="Close" on.click={on.close()}>
        <Icon name={icons.x}/>
      </button>
    </header>
    <p class="muted">
      "Fixes are tried on a copy of the new host. What you pasted stays as it is."
    </p>
    <div>
      <ColumnHeads/>
      <RouteFigure figure={@drawn}>
        if not @previewed.lists(address) { <small>"Not listed, so not counted"</small> }
      </RouteFigure>
    </div>
    <div class="ways">
      <section>
        <h3 class="kicker">"Suggested"</h3>
        if @ideas.is_empty() { <p class="muted">"There's no obvious fix to suggest."</p> }
        <ul class="suggestions">
          for idea in @ideas {
            <li>
              <div><b>{idea.title}</b> <EffectNote fix={idea.fix}/></div>
              <button aria-label="Try: {idea.title}" on.click={try_fix(idea.fix)}>"Try"</button>
            </li>
          }
        </ul>
      </section>
      <section>
        <h3 class="kicker">"Or change any row on its way"</h3>
        <RowEditor
          choices={editable_on(comparison.hosts, @found)}
          draft={edit @written}
          check={@check}
          on.fix={try_fix(value)}
        />
      </section>
    </div>
  </dialog.Dialog>
}

// The hosts, as they would be with the row that's being written.
fn preview(check: Check) -> Hosts {
  var hosts = copy comparison.hosts
  if check is :ready(fix) { hosts.set_row(fix.address, fix.row) }
  hosts
}
