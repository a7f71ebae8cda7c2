// Where the Mail Lands compares who would receive each address's mail on an old and a new host.
import icons { Icon }
import widgets/dialog
import widgets/tabs
import widgets/toasts
import widgets/tooltips
import ./state/box_history
import ./state/browsing { Screen }
import ./state/comparison
import ./state/decisions
import ./state/desk
import ./state/moving
import ./state/pasted
import ./state/renaming
import ./views/changes_screen { ChangesScreen }
import ./views/export_field { RenamesField }
import ./views/exports_screen { ExportsScreen }
import ./views/findings_screen { FindingsScreen }

// No fix, tick, acceptance or undo can alter the pasted exports. Only their own screen and starting
// over do.
claim never uses pasted.set_old except [ExportsScreen, desk.start_over, desk.open_sample]
claim never uses pasted.set_new except [ExportsScreen, desk.start_over, desk.open_sample]

// No handler can erase her work without going through the check that asks her first.
claim before desk.begin(_, _) { desk.may_discard returned true }
claim never uses decisions.clear except [desk.begin]
claim never uses moving.clear except [desk.begin]
claim never uses renaming.set except [RenamesField, desk.begin]

// A customer's addresses never leave the browser.
claim never uses network

view Page() {
  live locked: List<Int> = if moving.is_ready {
    []
  } else {
    [Int(Screen.findings), Int(Screen.changes)]
  }

  <div id="sheet" on.keydown={if browsing.screen == :exports { box_history.hear_key(event) }}>
    <header class="masthead">
      <p class="nameplate">"Where the Mail Lands"</p>
      <tabs.Tabs
        id="screens"
        class="screens"
        aria-label="Screens"
        items={Screen.all}
        selected={browsing.screen}
        disabled={@locked}
        on.select={browsing.go_to(value)}
      >
        view label(screen) {
          count = comparison.remaining_changes.size
          {screen.label}
          if screen == :changes and count > 0 { " " <span class="badge primary">{count}</span> }
        }
      </tabs.Tabs>
      <div class="tools">
        if browsing.screen != :exports { <UndoButtons/> }
        <button class="ghost small" disabled={not desk.can_start_over} on.click={desk.start_over()}>
          "Start over"
        </button>
      </div>
    </header>
    <main>
      <tabs.Panel id="screens">
        match browsing.screen {
          :exports => <ExportsScreen key={desk.work_number}/>
          :findings => <FindingsScreen/>
          :changes => <ChangesScreen/>
        }
      </tabs.Panel>
    </main>
    <dialog.ConfirmDialog/>
    <toasts.ToastList/>
    <tooltips.Tooltips/>
  </div>
}

view UndoButtons() {
  <button
    class="ghost small"
    aria-label="Undo"
    disabled={not decisions.can_undo}
    on.click={decisions.step_back()}
  >
    <Icon name={icons.undo_2}/><span class="wide-only">"Undo"</span>
  </button>
  <button
    class="ghost small"
    aria-label="Redo"
    disabled={not decisions.can_redo}
    on.click={decisions.step_forward()}
  >
    <Icon name={icons.redo_2}/><span class="wide-only">"Redo"</span>
  </button>
}
