// An entry whose odds take too long in the next group stays where it is, and then skips that group.
import io
import ./editor { Editor, down, escape, right }
import ./lines { give_all }

// A cart in the first chest has six shelves that draw from the same 30 items, which takes a few
// seconds. The vault draws from those items too, which takes minutes with the cart in it.
fn three_chests() -> Text {
  var outline: List<Text> = [lines.chest("Yard", give_all)]
  outline.push(lines.group(1, "Cart", give_all))
  for shelf in 0..6 {
    outline.push(lines.group(2, "Shelf", lines.draw(10)))
    for at in 0..30 {
      outline.push(lines.item(3, "Gem {at}", weight: 1 + at * at * 37 % 1000 + shelf))
    }
  }

  outline.push(lines.chest("Vault", lines.draw(20)))
  for at in 0..60 {
    outline.push(lines.item(1, "Gem {at % 30}", weight: 1 + at * at * 37 % 499))
  }

  outline.push(lines.chest("Crate", give_all))
  lines.document(List.filled_by(30, at => lines.worth("Gem {at}", 7)), outline)
}

fn main() {
  io.make_folders("loot")
  io.save("loot/tables.json", three_chests())

  var editor = Editor()
  editor.press("{down}m", "Moving Cart into Yard.")
  editor.press(right, "would take too long")
  editor.press("", "Moving Cart into Yard.")

  // If this tried the vault again, the cart would stay in the yard again.
  editor.press(right, "Moving Cart into Crate.")
  editor.press(escape, "q quit")
  editor.quit()
}
