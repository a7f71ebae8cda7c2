// A form for writing one row of the new host by hand.
import widgets/combobox { MultiSelect, Option }
import ../rules/addresses
import ../rules/draft { Check, Draft, without_repeats }
import ../rules/plan { Fix }
import ../rules/rows { Kind }
import ../state/comparison
import ./effect_note { EffectNote }

// A longer list would cover the drawing.
const most_targets_offered = 6

pub view RowEditor(choices: [Text], edit draft: Draft, check: Check, on.fix: Fix) {
  <form on.submit={if check is :ready(fix) { on.fix(fix) }}>
    <div class="columns" style.--column-width="10rem">
      <label>
        "Row"
        <select value={@draft.address} on.change={@draft = Draft(comparison.hosts, value)}>
          for address in choices { <option value={address}>{address}</option> }
        </select>
      </label>
      <label>
        "Kind"
        <select value={edit @draft.kind}>
          <option value="">"no row"</option>
          for kind in Kind.all { <option value={kind.name}>{kind.name}</option> }
        </select>
      </label>
    </div>
    if @draft.takes_targets() {
      <Targets key={@draft.address} targets={edit @draft.targets}/>
    }
    <div class="draft-check" role="status">
      match check {
        :untouched => <p class="muted">
          "Change the row, and the drawing shows what would happen."
        </p>
        :flawed(message) => <p class="danger">{message}</p>
        :ready(fix) => <EffectNote fix={fix}/>
      }
    </div>
    <footer>
      <button class="primary" disabled={check is not :ready(_)}>"Try this row"</button>
    </footer>
  </form>
}

view Targets(edit targets: List<Text>) {
  var search = ""

  <div class="stack" style.--gap="0.35rem">
    <label for="targets">"Sends mail on to"</label>
    <MultiSelect
      id="targets"
      allows_custom={true}
      chosen={@targets.map(option_for)}
      options={options_for(@search.trim())}
      on.search={@search = value}
      on.change={
        @targets = without_repeats(value.map(option => option.label), comparison.hosts.home)
      }
    />
  </div>
}

// Enter takes the first option, so once she has typed an @, that has to be just what she typed.
fn options_for(typed: Str) -> List<Option> {
  var options = known_targets(typed).first_items(most_targets_offered).map(option_for)
  if typed.has('@') {
    options.retain(option => option.label != typed)

    // A MultiSelect hides an option whose value is already chosen, and Enter would take the next.
    options.insert(0, Option { value: "", label: typed })
  }

  options
}

fn known_targets(search: Str) -> List<Text> {
  typed = search.lower_ascii()
  comparison.hosts.after.rows.keys()
    .filter(address => address.contains(typed) and not addresses.is_catch_all(address))
}

fn option_for(address: Text) -> Option { Option { value: address, label: address } }
