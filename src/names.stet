// Mock Latin names. They're drawn at random, so a name says nothing about a beetle's relatives.
import random { Rng }

pub const max_length = 9

const stems = "Acr Aur Bomb Brach Cal Carab Cerat Chrys Cler Dorc Dyn Elat Fulg Gemm Glom Halt "
  + "Hist Irid Jul Lamp Luc Mel Mord Nebr Noct Oryc Pim Ptin Quis Rut Scar Silph Teneb Trox Umbr "
  + "Vesp Xyl Zabr"

const endings = "ana aria ator ax ella ides ina ion isca ites odes ola omus ops osa ula urus yx"

const all_names: List<Text> =
  stems.words().list().flat_map(stem => endings.words().map(ending => "{stem}{ending}"))

pub fn invent(edit rng: Rng, is_taken: fn(Str) -> Bool) -> Text {
  claim not is_taken(result)

  free = all_names.filter(name => not is_taken(name))
  rng.choice(free) else panic("there are far more names than species and their ancestors")
}

expect all_names.all(name => name.size <= max_length)

test "a name that's taken isn't used" (seed: Int) {
  var rng = random.new(seed)
  expect invent(edit rng, name => name != "Dorcella") == "Dorcella"
}
