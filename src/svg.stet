// The few SVG shapes that the page is drawn with.
import markup
import unicode

pub table Color | hex: Str {
  ink           | "#22303c"
  faint         | "#5f6f7c"
  rule          | "#c9d1d8"
  card          | "#faf7f0"
  paper         | "#ffffff"
  green         | "#24734f"
  amber         | "#9c5f00"
  red           | "#a8323a"
}

pub table Face | family: Str {
  sans         | "Helvetica, Arial, 'Liberation Sans', sans-serif"
  serif        | "Georgia, 'Liberation Serif', serif"
}

pub type Anchor = start | middle | end

pub data Style {
  size: F64,
  size_places: Int = 1,  // how many decimal places the size is rounded to
  color: Color = :ink,
  face: Face = :sans,
  is_bold: Bool = false,
  anchor: Anchor = :start,
}

pub data Area { x: F64, y: F64, width: F64, height: F64 }

pub type Drawing { shapes: List<Html> }

pub fn Drawing.new() -> Drawing { Drawing { shapes: [] } }

// `strong` follows the text, in bold.
pub fn Drawing.text(edit self, x: F64, y: F64, style: Style, text: Str, strong: Str = "") {
  weight = if style.is_bold { "bold" } else { "normal" }
  tail: Html = if strong.is_empty() { "" } else { "<tspan font-weight='bold'>{strong}</tspan>" }
  @shapes.push("""
    <text x="{number(x)}" y="{number(y)}" text-anchor="{style.anchor.name}" fill="{style.color.hex}"
      font-family="{style.face.family}" font-size="{number(style.size, style.size_places)}"
      font-weight="{weight}">{text}{tail}</text>

    """)
}

pub fn Drawing.box(edit self, area: Area, fill: Color, edge: Color) {
  @shapes.push("""
    <rect x="{number(area.x)}" y="{number(area.y)}" rx="4" fill="{fill.hex}" stroke="{edge.hex}"
      width="{number(area.width)}" height="{number(area.height)}"/>

    """)
}

pub fn Drawing.line(
  edit self,
  from: (F64, F64),
  to: (F64, F64),
  color: Color,
  is_dashed: Bool = false,
) {
  dashes = if is_dashed { "6 5" } else { "none" }
  @shapes.push("""
    <line x1="{number(from.0)}" y1="{number(from.1)}" x2="{number(to.0)}" y2="{number(to.1)}"
      stroke="{color.hex}" stroke-width="1.3" stroke-dasharray="{dashes}"/>

    """)
}

pub fn Drawing.file(self, title: Str, width: F64, height: F64) -> Text {
  picture: Html = """
    <svg xmlns="http://www.w3.org/2000/svg" width="{number(width)}" height="{number(height)}"
      viewBox="0 0 {number(width)} {number(height)}">
    <title>{title}</title>
    <rect width="100%" height="100%" fill="{Color.paper.hex}"/>
    {@shapes}</svg>

    """

  picture.xml()
}

fn number(length: F64, places: Int = 1) -> Text { length.to_fixed(places).trim_suffix(".0") }

// Estimates a text's width at size 1, on the generous side, since the viewer chooses the font.
pub fn text_width(text: Str) -> F64 {
  var width = 0.0
  for c in text.chars {
    width += match c {
      ' ' | '\u{a0}' | ',' | '.' | '\'' | 'i' | 'l' | 'I' => 0.3
      'f' | 'r' | 't' | '₀'..='₉' => 0.42
      'm' | 'w' | 'M' | 'W' => 0.95
      'a'..='z' | '0'..='9' | '+' | '=' | '×' | '–' => 0.59
      else => 0.78 * F64(unicode.char_width(c))
    }
  }

  width
}

// `text_width` takes any letter beyond ASCII for an ordinary capital. This allows for the widest,
// such as Ю and Ѭ.
pub fn safe_width(text: Str) -> F64 {
  var width = 0.0
  for c in text.chars {
    width += if c.utf8_size() == 1 { text_width("{c}") } else { 1.3 }
  }

  width
}

test "text is escaped" {
  var drawing = Drawing()
  drawing.text(0.0, 0.0, Style { size: 9.0 }, "<a>", "&\u{1}")
  file = drawing.file("</title>", 1.0, 1.0)
  expect file.contains(">&lt;a&gt;<tspan font-weight='bold'>&amp;\u{fffd}</tspan>")
  expect file.count("</title>") == 1
}
