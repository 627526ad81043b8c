// Names, prizes and editors that the tests of several parts of the screen share.
import ./editor { Editor, Prize, drawing, tall }
import ./helpers { design_of }
import ./keyboard { down, end, home, up }
import ./tables { Entry, EntryId, Group, Tables }

pub type NameLength = Int where 0 <= it <= 45
pub type Columns = Int where 30 <= it <= 240

// A name with no spaces, and no letter that's in a rule.
pub fn name_of_length(length: NameLength, is_wide: Bool) -> Text {
  (if is_wide { "剣" } else { "X" }).repeat(length + 1)
}

pub const greatsword = "Legendary Greatsword of the Frozen Throne of Northern Kings"

pub table Rarity | weight: Int {
  rare           | 1
  scarce         | 7
  common         | 63
  plentiful      | 900
  certain        | 999_999_937
}

// `extra` is added to the rarity's weight.
pub data Stock {
  name_length: NameLength,
  is_wide: Bool,
  rarity: Rarity,
  extra: u8,
  is_priceless: Bool,
}

// Each name starts with a letter of its own, and has no spaces.
pub fn prizes_of(stocks: [Stock]) -> List<Prize> {
  List.filled_by(stocks.size, at => {
    stock = stocks[at]
    rest = if stock.is_wide {
      "剣".repeat(stock.name_length / 4)
    } else {
      "x".repeat(stock.name_length)
    }

    Prize {
      name: "{Char(u8(65 + at))}{rest}",
      weight: stock.rarity.weight + stock.extra % 50,
      value: if stock.is_priceless { Int.max_value() } else { 10 },
    }
  })
}

pub const loot: List<Prize> = [
  Prize { name: "Ruby", weight: 63 },
  Prize { name: "Smoke bomb", weight: 46 },
  Prize { name: "Leather cap", weight: 54 },
  Prize { name: "Health potion", weight: 45 },
  Prize { name: "Elven bow", weight: 1 },
  Prize { name: "Lockpick", weight: 69 },
  Prize { name: "Mana potion", weight: 70 },
  Prize { name: "Silver ring", weight: 80 },
  Prize { name: "Iron sword", weight: 79 },
]

// Opens a draw whose fractions have dozens of digits, and selects Ruby.
pub fn loot_editor(columns: Int) -> Editor {
  var editor = Editor.of(drawing(2), loot, (columns, 24))
  _ = editor.press(down.repeat(2))
  editor
}

// Opens a draw whose fractions have hundreds of digits, locks its last items, and selects A.
pub fn vault_editor(lock_count: Size) -> Editor {
  weights = [900, 750, 610, 480, 333, 275, 190, 120, 85, 47, 12, 5]
  prizes = List.filled_by(12, at => Prize { name: "{Char(u8(65 + at))}", weight: weights[at] })
  var editor = Editor.of(drawing(4, "Vault", "Prizes"), prizes)
  _ = editor.press("{end}{"l{up}".repeat(lock_count)}{home}{down}{down}")
  editor
}

pub type Nesting = Int where 0 <= it <= 9

// Opens a chest with groups nested in it, which all have this name, rule and weight.
pub fn nested_editor(group: Group, weight: Int, depth: Nesting, size: (Int, Int)) -> Editor {
  entries = List.filled_by(depth + 1, at => Entry {
    id: EntryId(at),
    depth: at,
    weight,
    content: :group(group),
  })

  Editor.open(design_of(Tables.of(entries, Map())), size)
}

// Returns the sample with Weapons as a chest that both others link to. The hoard's link is
// selected.
pub fn shared_editor() -> Editor {
  var editor = Editor(tall)
  _ = editor.press("{down.repeat(5)}e")
  _ = editor.go_to("Dragon hoard")
  _ = editor.press("iweapons\r")
  editor
}
