// Choosing another bowl, and sharing this one.
import browser
import widgets/dialog
import widgets/toasts
import ../rules/bowl { Ware }
import ../state/address

pub view Shelf(on.close) {
  <dialog.Dialog class="shelf" aria-label="Fire another bowl" on.close={on.close()}>
    <h2>"Fire another bowl"</h2>
    <div class="wares">
      for ware in Ware.all {
        <button
          class="plain"
          aria-label={ware.title}
          on.click={
            address.go_to_new_bowl(ware)
            on.close()
          }
        >
          <span class="pot pot-{ware.name}"></span>
          <span>{ware.title}</span>
          <small>"{ware.cell_count.with_commas()} cells"</small>
        </button>
      }
    </div>
    <button class="ghost" on.click={on.close()}>"Keep this one"</button>
  </dialog.Dialog>
}

pub action copy_link() {
  skip if running

  if await Clipboard.write(window.location.href) {
    toasts.show("Link copied. It opens this very bowl, unmarked.")
  } else {
    toasts.show("The link couldn’t be copied, but it’s in the address bar.", kind: :warning)
  }
}
