// Where the Mail Lands compares who would receive each address's mail on an old and a new host.
import widgets/dialog
import widgets/toasts
import ./state/desk
import ./state/pasted
import ./views/exports_screen { ExportsScreen }

view Page() {
  <div class="sheet">
    <header class="masthead">
      <p class="nameplate">"Where the Mail Lands"</p>
      <div class="tools">
        <button class="ghost small" disabled={pasted.is_empty} on.click={desk.start_over()}>
          "Start over"
        </button>
      </div>
    </header>
    <main><ExportsScreen/></main>
    <dialog.ConfirmDialog/>
    <toasts.ToastList/>
  </div>
}
