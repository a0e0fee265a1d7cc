// The page.
import ./sky_view { SkyView }

view Page() {
  <main class="dark"><SkyView/></main>
}
