import extra/tui { Frame }
import /src/anatomy/looks { Form }

with Palette = palette.Colors { support: :ansi256 }

fn picture(forms: [Form; 6], rows: Size, stride: F64) -> Text {
  var frame = Frame.new((width(rows), rows))
  engrave(Looks { forms }, rows, stride, is_ghost: false).print(edit frame, 0, 0)
  frame.runs().map(row => tui.format_runs(row, :ansi256)).join("\n")
}

test "every form of every trait looks different, even in a small portrait" (forms: [Form; 6]) {
  for kind in 0..6 {
    var variant = forms, pictures = Set<Text>()
    for form in 0..5 {
      variant[kind] = form
      pictures.add(picture(variant, 6, 0.0))
    }

    expect pictures.size == 5
  }
}

test "every kind of leg moves" {
  forms: [Form; 6] = [0, 0, each(0..5), 1, 0, 0]
  expect picture(forms, 6, -1.0) != picture(forms, 6, 1.0)
}

test "a boxy body has straight sides, but round shoulders and a narrow tail" {
  side = girth(:boxy, -5.0)
  expect girth(:boxy, -1.0) == side and girth(:boxy, -9.0) == side
  expect 0.0 < girth(:boxy, 2.0) < side - 1.0 and 0.0 < girth(:boxy, -14.0) < side / 2.0
}
