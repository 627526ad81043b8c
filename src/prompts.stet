// Edits that ask for a name or a number.
part of app

pub type Question =
  | new_item
  | value_of_new_item(Name)
  | new_group
  | new_chest
  | new_link
  | weight
  | rule
  | group_name
  | item_name(ItemId)
  | item_value(ItemId)

// `problem` says why the last answer wasn't accepted.
pub data Prompt { question: Question, title: Text, typed: Text = "", problem: Text = "" }

pub data BadAnswer { message: Text }

// Returns why the question doesn't suit the selected entry.
fn App.objection(self, question: Question) -> Mistake? {
  match question {
    :weight if @selected().depth == 0 => :chest_weight
    :rule | :group_name if @selected().content is :link(_) => :chest_first
    :rule | :group_name if not @selected().is_group() => :not_a_group
    else => none
  }
}

pub fn App.ask(edit self, take question: Question) {
  if @objection(question) is some(mistake) { return @notify(mistake.message) }

  entry = @selected()
  name = @tables().name_of(entry)
  (title, typed): (Text, Text) = match question {
    :new_item => ("Name of the item to add", "")
    :value_of_new_item(item) => ("Value of {item}, in gold", "")
    :new_group => ("Name of the new group", "")
    :new_chest => ("Name of the new chest", "")
    :new_link => ("Name of the chest to link to", "")
    :weight => ("Weight of {name} (now {entry.weight})", "")
    :rule => ("{name} gives: one, all, or a number to draw", "")
    :group_name => ("New name of {name}", name)
    :item_name(item) => ("New name of {@tables().item(item).name}", @tables().item(item).name)
    :item_value(item) =>
      ("Value of {@tables().item(item).name} (now {@tables().item(item).value} gold)", "")
  }

  @prompt = Prompt { question, title, typed }
}

fn parse_name(typed: Str) -> Name {
  Name.of(typed) else fail BadAnswer { message: "Type a name, on one line." }
}

fn parse_weight(typed: Str) -> Weight {
  if typed.to_int() is some(number) and Weight.of(number) is some(weight) { return weight }
  fail BadAnswer { message: "Type a whole number from 1 to {max_weight}." }
}

fn parse_value(typed: Str) -> Gold {
  if typed.to_int() is some(number) and Gold.of(number) is some(value) { return value }
  fail BadAnswer { message: "Type a whole number from 0 to {Int.max_value()}." }
}

fn parse_rule(typed: Str) -> Rule {
  match typed.lower_ascii() {
    "o" | "one" | "1" => return :one
    "a" | "all" => return :all
    else => {}
  }

  if typed.to_int() is some(number) and DrawCount.of(number) is some(count) { return :draw(count) }
  fail BadAnswer { message: "Type one, all, or how many children to draw." }
}

// The prompt stays open if the answer isn't valid.
pub fn App.submit(edit self) {
  prompt = @prompt.take() else return
  @answer(prompt.question, unicode.trim(prompt.typed)) catch e {
    problem: Text = match e {
      BadAnswer(bad) => bad.message
      Mistake(mistake) => mistake.message
    }

    @prompt = Prompt { ..prompt, problem }
  }
}

fn App.answer(edit self, question: Question, typed: Str) {
  var draft = copy @tables(), cursor = @cursor
  match question {
    :new_item => {
      name = parse_name(typed)
      item = draft.item_named(name) else return @ask(:value_of_new_item(name))
      cursor = draft.add(@cursor, :item(item), edit @ids)
    }
    :value_of_new_item(name) => {
      item = draft.define_item(Item { name, value: parse_value(typed) }, edit @ids)
      cursor = draft.add(@cursor, :item(item), edit @ids)
    }
    :new_group =>
      cursor = draft.add(@cursor, :group(Group { name: parse_name(typed), rule: :one }), edit @ids)
    :new_chest => cursor = draft.add_chest(parse_name(typed), edit @ids)
    :new_link => cursor = draft.add_link(@cursor, parse_name(typed), edit @ids)
    :weight => draft.set_weight(@cursor, parse_weight(typed))
    :rule => draft.set_rule(@cursor, parse_rule(typed))
    :group_name => draft.rename_group(@cursor, parse_name(typed))
    :item_name(item) => draft.rename_item(item, parse_name(typed))
    :item_value(item) => draft.set_value(item, parse_value(typed))
  }

  @apply(draft, cursor)
}
