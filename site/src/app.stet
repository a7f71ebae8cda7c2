// Where the Mail Lands compares who would receive each address's mail on an old and a new host.
import icons { Icon }
import widgets/dialog
import widgets/tabs
import widgets/toasts
import widgets/tooltips
import ./rules/edits
import ./state/browsing { Screen }
import ./state/comparison
import ./state/decisions
import ./state/desk
import ./state/moving
import ./state/pasted
import ./state/renaming
import ./state/work
import ./views/box_editor { hear_undo_key }
import ./views/changes_screen { ChangesScreen }
import ./views/exports_screen { ExportsScreen }
import ./views/findings_screen { FindingsScreen }
import ./views/paste_box

// No fix, tick, acceptance or Undo button can alter the pasted exports. Only starting over and
// their own screen do, and the keys that undo in its boxes are heard on no other.
claim never uses pasted.set_old except [
  ExportsScreen,
  hear_undo_key,
  desk.start_over,
  desk.open_sample,
]

claim never uses pasted.set_new except [
  ExportsScreen,
  hear_undo_key,
  desk.start_over,
  desk.open_sample,
]

claim before hear_undo_key(_) { browsing.screen == :exports }

// Only a step of their own box alters the renames, unless she starts over.
claim never uses renaming.set except [paste_box.PasteBox, hear_undo_key, desk.begin]

claim before renaming.set(_) {
  desk.may_discard returned true
    or any edits.Edits.record(after: version) returned _ { version.box == :renames }
    or any edits.Edits.undo returned some(version) { version.box == :renames }
    or any edits.Edits.redo returned some(version) { version.box == :renames }
}

// No handler can erase her work without going through the check that asks her first.
claim before desk.begin(_, _) { desk.may_discard returned true }
claim never uses pasted.clear except [desk.begin]
claim never uses renaming.clear except [desk.begin]
claim never uses decisions.clear except [desk.begin]
claim never uses moving.clear except [desk.begin]

// A customer's addresses never leave the browser.
claim never uses network

view Page() {
  live locked: List<Int> = if moving.is_ready {
    []
  } else {
    [Int(Screen.findings), Int(Screen.changes)]
  }

  <div id="sheet" on.keydown={if browsing.screen == :exports { hear_undo_key(event) }}>
    <header class="masthead">
      <p class="nameplate">"Where the Mail Lands"</p>
      <tabs.Tabs
        id="screens"
        class="screens"
        aria-label="Screens"
        items={Screen.all}
        selected={browsing.screen}
        disabled={@locked}
        on.select={browsing.go_to(value)}
      >
        view label(screen) {
          count = comparison.remaining_changes.size
          {screen.label}
          if screen == :changes and count > 0 { " " <span class="badge primary">{count}</span> }
        }
      </tabs.Tabs>
      <div class="tools">
        if browsing.screen != :exports { <UndoButtons/> }
        <button class="ghost small" disabled={not desk.can_start_over} on.click={desk.start_over()}>
          "Start over"
        </button>
      </div>
    </header>
    <main>
      <tabs.Panel id="screens">
        match browsing.screen {
          // Start over, in any tab, gives her fresh boxes with nothing to undo.
          :exports => <ExportsScreen key={work.number}/>
          :findings => <FindingsScreen/>
          :changes => <ChangesScreen/>
        }
      </tabs.Panel>
    </main>
    <dialog.ConfirmDialog/>
    <toasts.ToastList/>
    <tooltips.Tooltips/>
  </div>
}

view UndoButtons() {
  <button
    class="ghost small"
    aria-label="Undo"
    disabled={not decisions.can_undo}
    on.click={decisions.step_back()}
  >
    <Icon name={icons.undo_2}/><span class="wide-only">"Undo"</span>
  </button>
  <button
    class="ghost small"
    aria-label="Redo"
    disabled={not decisions.can_redo}
    on.click={decisions.step_forward()}
  >
    <Icon name={icons.redo_2}/><span class="wide-only">"Redo"</span>
  </button>
}
