// Where beetles live. Each place favors three forms, which is why strangers that share a home grow
// alike.
import ./anatomy/looks { Body, Feature, Feelers, Horns, Legs, Shell, Spots }

pub table Habitat | place: Str {
  pond            | "in the pond"
  dunes           | "on the dunes"
  deadwood        | "in dead wood"
  meadow          | "in the meadow"
  caves           | "in the caves"
}

pub table favored_in(home: Habitat) -> [Feature; 3] {
  :pond     => [legs(:oar), body(:drop), shell(:azure)]
  :dunes    => [legs(:spade), horns(:crown), shell(:amber)]
  :deadwood => [horns(:stag), body(:boxy), feelers(:fan)]
  :meadow   => [legs(:jump), spots(:dots), shell(:ruby)]
  :caves    => [legs(:stilt), spots(:plain), feelers(:whip)]
}

fn horns(form: Horns) -> Feature { Feature { kind: :horns, form: Int(form) } }
fn spots(form: Spots) -> Feature { Feature { kind: :spots, form: Int(form) } }
fn legs(form: Legs) -> Feature { Feature { kind: :legs, form: Int(form) } }
fn body(form: Body) -> Feature { Feature { kind: :body, form: Int(form) } }
fn shell(form: Shell) -> Feature { Feature { kind: :shell, form: Int(form) } }
fn feelers(form: Feelers) -> Feature { Feature { kind: :feelers, form: Int(form) } }

expect favored_in(:pond)[0].phrase() == "oar legs"
