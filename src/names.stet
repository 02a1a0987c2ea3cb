// Mock Latin names. They're drawn at random, so a name says nothing about a beetle's relatives.
import random { Rng }

pub const max_length = 9

const stems = "Acr Aur Bomb Brach Cal Carab Cerat Chrys Cler Dorc Dyn Elat Fulg Gemm Glom Halt "
  + "Hist Irid Jul Lamp Luc Mel Mord Nebr Noct Oryc Pim Ptin Quis Rut Scar Silph Teneb Trox Umbr "
  + "Vesp Xyl Zabr"

const endings = "ana aria ator ax ella ides ina ion isca ites odes ola omus ops osa ula urus yx"

const all_names: List<Text> =
  stems.words().list().flat_map(stem => endings.words().map(ending => "{stem}{ending}"))

pub const count = all_names.size

claim all_names.all_distinct(name => name)

pub fn invent(edit rng: Rng, taken: [Text]) -> Text {
  proved require taken.size < count

  claim never panics
  claim not taken.has(result)

  prove any name in all_names { not taken.has(name) } by {
    if all_names.all(name => taken.has(name)) { pigeonhole(all_names, name => name, taken) }
  }

  free = all_names.filter(name => not taken.has(name))
  rng.choice(free) else panic("there are far more names than species and their ancestors")
}

expect all_names.all(name => name.size <= max_length)

test "a name that's taken isn't used" (seed: Int) {
  var rng = random.new(seed)
  expect invent(edit rng, all_names.filter(name => name != "Dorcella")) == "Dorcella"
}
