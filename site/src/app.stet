// The page: the sky, and the sorting desk beside it.
import widgets/dialog
import widgets/toasts
import widgets/tooltips
import ./controls
import ./desk_view { DeskView }
import ./shelf
import ./sky_view { SkyView }
import ./world { World }

// The album is only emptied once the player has said so.
claim before shelf.empty() { dialog.confirm returned true }

// No delivery that has been shown is left to fill it again.
claim before shelf.empty() { World.give_up_parcels called }

view Page() {
  <main class="dark" on.keydown={controls.press(event)}>
    <SkyView/>
    <DeskView/>
    <dialog.ConfirmDialog/>
    <toasts.ToastList/>
    <tooltips.Tooltips/>
  </main>
}
