// The page: the sky, and the sorting desk beside it.
import widgets/dialog
import widgets/toasts
import widgets/tooltips
import ./controls
import ./desk_view { DeskView }
import ./shelf
import ./sky_view { SkyView }

// The album is only emptied once the player has said so.
claim before shelf.empty() { dialog.confirm returned true }

view Page() {
  <main class="dark" on.keydown={controls.press(event)}>
    <SkyView/>
    <DeskView/>
    <dialog.ConfirmDialog/>
    <toasts.ToastList/>
    <tooltips.Tooltips/>
  </main>
}
