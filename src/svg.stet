// The few SVG shapes that the drawings are made of. Their colors and strokes are in style.html.
import markup
import unicode

const style: Html = embed "style.html"

pub data Point { x: Int, y: Int }
pub data Rect { left: Int, top: Int, right: Int, bottom: Int }

pub fn Rect.width(self) -> Int { @right - @left }
pub fn Rect.height(self) -> Int { @bottom - @top }
pub fn Rect.center(self) -> Point { Point { x: (@left + @right) / 2, y: (@top + @bottom) / 2 } }

pub fn rect(class: Str, area: Rect) -> Html {
  """
    <rect class="{class}" x="{area.left}" y="{area.top}" width="{area.width()}" height="{area.height()}"/>

    """
}

pub fn text(class: Str, at: Point, size: Int, content: Str) -> Html {
  "<text class='{class}' x='{at.x}' y='{at.y}' font-size='{size}'>{content}</text>\n"
}

// Text that reads from the bottom up.
pub fn upright_text(class: Str, at: Point, size: Int, content: Str) -> Html {
  turned = text(class, Point { x: -at.y, y: at.x }, size, content)
  "<g transform='rotate(-90)'>{turned}</g>"
}

pub fn line(class: Str, points: [Point]) -> Html {
  "<polyline class='{class}' points='{points.map(at => "{at.x},{at.y}").join(" ")}'/>\n"
}

pub fn dot(class: Str, at: Point) -> Html {
  "<circle class='{class}' cx='{at.x}' cy='{at.y}' r='3'/>\n"
}

// A viewer shows the tip when the pointer is over one of the shapes.
pub fn group(class: Str, tip: Str, shapes: [Html]) -> Html {
  "<g class='{class}'><title>{tip}</title>\n{shapes}</g>\n"
}

// All text is monospaced, and a character is about 0.6 as wide as the font's size.
pub fn text_width(content: Str, size: Int) -> Int {
  (unicode.display_width(content) * size * 61).ceil_div(100)
}

pub fn columns_in(width: Int, size: Int) -> Int { width * 100 / (size * 61) }

pub fn shorten(content: Str, size: Int, width: Int) -> Text {
  unicode.truncate(content, columns_in(width, size))
}

pub fn document(title: Str, page: Rect, shapes: [Html]) -> Text {
  view = "{page.left} {page.top} {page.width()} {page.height()}"
  picture: Html = """
    <svg xmlns="http://www.w3.org/2000/svg" viewBox="{view}" width="{page.width()}" height="{page.height()}">
    <title>{title}</title>
    {style}{rect("page", page)}{shapes}</svg>

    """
  picture.xml()
}
