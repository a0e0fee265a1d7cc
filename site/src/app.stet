// The page.
import ./desk_view { DeskView }
import ./sky_view { SkyView }

view Page() {
  <main class="dark"><SkyView/><DeskView/></main>
}
