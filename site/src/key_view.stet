// The chart's key. Its hues come from the code that colors the tiles.
import colors { Color }
import shading { Rgb, white }
import ./tile

// The run of colors is cut into equal parts, and each label is under the middle of its part.
const labels: [Str; _] = ["very early", "3 weeks early", "on the day", "3 weeks late", "very late"]
const shades_per_label = 9

// A card that came no nearer to Neptune than this has a tile of the usual dimness.
const far_off: F32 = 3

pub view Key(has_choice: Bool) {
  <figcaption>
    <p>
      <span>"Bright is near Neptune."</span>
      <span class="key"><Swatch color={tile.delivered}/>"delivered"</span>
      <span class="key"><Swatch color={tile.wreck_in_key}/>"crashed"</span>
    </p>
    <div class="run">
      for k in 0..labels.size * shades_per_label {
        <Swatch color={tile.shade(0, days_late_at(k), is_helped: true)}/>
      }
    </div>
    <p class="timings">
      for label in labels { <span>{label}</span> }
    </p>
    <p>
      <span>"Dim is far off:"</span>
      <span class="key">
        <Swatch color={tile.shade(far_off, 0, is_helped: false)}/>"passed no planet"
      </span>
      <span class="key">
        <Swatch color={tile.shade(far_off, 0, is_helped: true)}/>"passed a planet"
      </span>
    </p>
    <p class="choice" class.idle={not has_choice}>
      <span>"Lit has gone your way, or still could."</span>
      <span class="key"><Swatch color={tile.dimmed(white)}/>"the rest are dimmed"</span>
    </p>
  </figcaption>
}

view Swatch(color: Rgb) {
  <i style.background-color="{css_color(color)}"></i>
}

// The hue changes fastest around the birthday, so the days grow as a square, and are three weeks
// at the labels on either side.
fn days_late_at(shade: Int) -> F32 {
  labels_along = F32(shade - labels.size * shades_per_label / 2) / shades_per_label
  21 * labels_along * labels_along.abs()
}

fn css_color(color: Rgb) -> Color {
  levels = color.to_srgb()
  colors.rgb(byte_of(levels.r), byte_of(levels.g), byte_of(levels.b))
}

fn byte_of(level: F32) -> u8 { u8((level * 255).round().to_int_clamped(0, 255)) }
