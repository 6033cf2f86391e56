// Who is in the chair. It changes from one sitting to the next, and makes no difference to her.
import random

pub table Skin | base: Str | shade: Str | line: Str | lips: Str {
  fair         | "#f7d9c0" | "#e5b797"  | "#6b3a28" | "#c9645c"
  olive        | "#e6b98c" | "#cd9a6b"  | "#5a2f1e" | "#b4544a"
  tan          | "#cf9666" | "#b2784b"  | "#452114" | "#9a4238"
  brown        | "#ab7148" | "#8d5733"  | "#2e140b" | "#7a2c28"
}

pub type Hairstyle = bob | bun | curls | quiff

pub data Sitter { skin: Skin, hairstyle: Hairstyle, hair: Text, iris: Text, sweater: Text }

pub fn Sitter.new(seed: Int) -> Sitter {
  var rng = random.new(seed)
  Sitter {
    skin: pick(edit rng, Skin.all),
    hairstyle: pick(edit rng, Hairstyle.all),
    hair: pick<Text>(edit rng, ["#2a1c19", "#4a2a1c", "#6e2f18", "#23222e"]),
    iris: pick<Text>(edit rng, ["#4a2c17", "#37604a", "#36587a"]),
    sweater: pick<Text>(edit rng, ["#d9a441", "#b5533c", "#efe3cd", "#3d4668"]),
  }
}

fn pick<T: Copy>(edit rng: random.Rng, choices: [T]) -> T { choices[rng.below(choices.size)] }
