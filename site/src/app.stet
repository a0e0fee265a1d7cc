// The page.
import widgets/toasts
import ./desk_view { DeskView }
import ./sky_view { SkyView }

view Page() {
  <main class="dark"><SkyView/><DeskView/><toasts.ToastList/></main>
}
