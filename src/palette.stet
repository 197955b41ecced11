// The colors that zones are drawn in.
import markup

// A narrow zone is striped with a deeper shade of its color.
table Hue | color: Str | stripe: Str {
  blue    | "#d5e8f7"  | "#74b3e8"
  amber   | "#fcecc6"  | "#f0bd45"
  green   | "#d9efd5"  | "#7fc972"
  pink    | "#f8dcdf"  | "#ee8f9c"
  violet  | "#e5ddf5"  | "#ad93e6"
  teal    | "#cdeeea"  | "#57c7b9"
  lime    | "#f3f4cb"  | "#c5c947"
  orange  | "#fbdfc9"  | "#f59d5c"
}

fn Hue.pattern_id(self) -> Text { "narrow-{Int(self)}" }

pub const plain_fills: List<Text> = Hue.all.map(hue => "{hue.color}")
pub const striped_fills: List<Text> = Hue.all.map(hue => "url(#{hue.pattern_id()})")
pub const sealed_fill = "#cbd0d6"

// Returns the patterns that `striped_fills` refers to.
pub fn stripe_patterns() -> Html { "<defs>{Hue.all.map(hue => stripe_pattern(hue))}</defs>" }

fn stripe_pattern(hue: Hue) -> Html {
  """
    <pattern id="{hue.pattern_id()}" width="7" height="7" patternUnits="userSpaceOnUse" patternTransform="rotate(45)"><rect width="7" height="7" fill="{hue.color}"/><rect width="3.5" height="7" fill="{hue.stripe}"/></pattern>

    """
}
