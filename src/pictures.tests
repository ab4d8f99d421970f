// Pits as pictures, with a # for each block that's dug, and a space between rows.
import ./model { Model }

pub fn drawn(model: Model, dug: [Bool]) -> Text {
  var picture = ""
  for block, is_dug in dug {
    if block > 0 and block % model.shape.columns == 0 { picture.push(' ') }
    picture.push(if is_dug { '#' } else { '.' })
  }

  picture
}

pub fn dug_in(picture: Str) -> List<Bool> {
  picture.replace(" ", "").bytes.map(mark => mark == '#')
}
