// What anyone can see of a beetle: six traits, each in one of five forms.
pub module

pub type Trait = horns | spots | legs | body | shell | feelers

pub const trait_count = 6
pub const form_count = 5
pub const max_word_length = 5

// A row of one of the tables below.
pub type Form = Int where 0 <= it < form_count

pub table Horns | phrase: Str {
  bare          | "a bare head"
  spike         | "a spike horn"
  fork          | "a forked horn"
  stag          | "stag horns"
  crown         | "a crown of horns"
}

pub table Spots | phrase: Str {
  plain         | "a plain back"
  twin          | "twin spots"
  dots          | "many dots"
  bands         | "cross bands"
  lines         | "long stripes"
}

pub table Legs | phrase: Str {
  stub         | "stubby legs"
  stilt        | "stilt legs"
  spade        | "spade legs"
  oar          | "oar legs"
  jump         | "jumping legs"
}

pub table Body | phrase: Str {
  oval         | "an oval body"
  round        | "a round body"
  slim         | "a slim body"
  drop         | "a teardrop body"
  boxy         | "a boxy body"
}

pub table Shell | phrase: Str {
  jade          | "a jade shell"
  ruby          | "a ruby shell"
  amber         | "an amber shell"
  azure         | "an azure shell"
  plum          | "a plum shell"
}

pub table Feelers | phrase: Str {
  short           | "short feelers"
  club            | "clubbed feelers"
  fan             | "fan feelers"
  whip            | "whip feelers"
  elbow           | "elbowed feelers"
}

// Returns one short word for a form of this trait, and a phrase to use in a sentence.
fn Trait.words(self, form: Form) -> (Str, Str) {
  match self {
    :horns => (Horns.all[form].name, Horns.all[form].phrase)
    :spots => (Spots.all[form].name, Spots.all[form].phrase)
    :legs => (Legs.all[form].name, Legs.all[form].phrase)
    :body => (Body.all[form].name, Body.all[form].phrase)
    :shell => (Shell.all[form].name, Shell.all[form].phrase)
    :feelers => (Feelers.all[form].name, Feelers.all[form].phrase)
  }
}

pub data Looks { forms: [Form; trait_count] }

pub fn Looks.form(self, kind: Trait) -> Form { @forms[Int(kind)] }
pub fn Looks.horns(self) -> Horns { Horns.all[@form(:horns)] }
pub fn Looks.spots(self) -> Spots { Spots.all[@form(:spots)] }
pub fn Looks.legs(self) -> Legs { Legs.all[@form(:legs)] }
pub fn Looks.body(self) -> Body { Body.all[@form(:body)] }
pub fn Looks.shell(self) -> Shell { Shell.all[@form(:shell)] }
pub fn Looks.feelers(self) -> Feelers { Feelers.all[@form(:feelers)] }

// One form of one trait, such as oar legs.
pub data Feature { kind: Trait, form: Form }

pub fn Looks.feature(self, kind: Trait) -> Feature { Feature { kind, form: @form(kind) } }
pub fn Feature.word(self) -> Text { @kind.words(@form).0 }
pub fn Feature.phrase(self) -> Text { @kind.words(@form).1 }

// A living beetle as a collector finds it, with a label and no history.
pub data Specimen { name: Text, looks: Looks }

test "every form of every trait has a short word of its own" {
  words =
    Trait.all.flat_map(kind => List.filled_by(form_count, form => Feature { kind, form }.word()))
  expect Set.of(words).size == trait_count * form_count
  expect words.all(word => word.size <= max_word_length)
}

test "each trait is read from its own place" {
  beetle = Looks { forms: [3, 1, 4, 0, 2, 3] }
  expect (beetle.horns(), beetle.spots(), beetle.legs()) == (:stag, :twin, :jump)
  expect (beetle.body(), beetle.shell(), beetle.feelers()) == (:oval, :amber, :whip)
  expect beetle.feature(:legs).phrase() == "jumping legs"
}
