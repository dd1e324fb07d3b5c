// Who is in the row: each dancer's name, color and settings.
import ./rules/settings { Settings }

pub table Color | label: Str | swatch: Literal | light: Literal | dark: Literal | trim: Literal {
  red           | "Red"      | "#f0453a"       | "#ff8a76"      | "#b5241f"     | "#ffd93b"
  yellow        | "Yellow"   | "#ffc820"       | "#ffe98a"      | "#d18f00"     | "#f0453a"
  blue          | "Blue"     | "#2f7df6"       | "#7db4ff"      | "#1a4fb4"     | "#ffffff"
  green         | "Green"    | "#2fc15a"       | "#8aeb9a"      | "#15843b"     | "#fff27a"
  pink          | "Pink"     | "#ff62ab"       | "#ffa9d2"      | "#c92f7b"     | "#7ef0ff"
  orange        | "Orange"   | "#ff8a1f"       | "#ffbf73"      | "#c75a00"     | "#3d5afe"
  purple        | "Purple"   | "#9257f0"       | "#c3a1ff"      | "#6130b5"     | "#b9ff5c"
}

pub data Member { name: Text, color: Color, settings: Settings }

// What to call a dancer, even while its name is blank.
pub fn Member.title(self) -> Text {
  if @name.is_blank() { @color.label } else { @name.trim() }
}

pub const regulars: List<Member> = [
  Member { name: "Gus", color: :red, settings: Settings { fan: 60, facing: :right } },
  Member { name: "Rita", color: :yellow, settings: Settings { fan: 70, facing: :left } },
  Member { name: "Otis", color: :blue, settings: Settings { fan: 55, facing: :left } },
  Member { name: "Mabel", color: :green, settings: Settings { fan: 75, facing: :right } },
  Member { name: "Dot", color: :pink, settings: Settings { fan: 65, facing: :left } },
  Member { name: "Lou", color: :orange, settings: Settings { fan: 60, facing: :right } },
  Member { name: "Vern", color: :purple, settings: Settings { fan: 70, facing: :left } },
]
