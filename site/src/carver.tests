// What the tests do with a saved template. This reads the file alone.
import ./grid { Grid }

// The value of an attribute, in the first tag that has this text in it.
pub fn attribute(svg: Str, tag: Str, name: Str) -> Text {
  (_, some(after_tag)) = svg.cut_text(tag) else panic("the template has that tag")
  (_, some(value)) =
    after_tag.cut('>').0.cut_text(" {name}=\"") else panic("the tag has that attribute")
  value.cut('"').0
}

// The cells that a path fills. It has to be made of boxes that are one cell tall.
pub fn cells_of(svg: Str, id: Str) -> Grid<Bool> {
  var filled = Grid.filled(false)
  for box in attribute(svg, "id=\"{id}\"", "d").split('M') {
    if box.is_empty() { continue }
    numbers = box.replace("v1H", " ").replace("H", " ").replace("z", "").split(' ').list()
    [some(left), some(top), some(right), some(back)] =
      numbers.map(it => it.to_int()) else panic("it's a box")
    if back != left { panic("the box closes") }
    for x in left..right { filled.set(x, top, true) }
  }

  filled
}

// All that's written on the template, a line at a time.
pub fn words_of(svg: Str) -> List<Text> {
  pieces = svg.split_text("</text>").list()
  pieces[..pieces.size - 1].map(piece => Text(piece.cut_last('>').1 else ""))
}
