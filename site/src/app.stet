import random
import ./drawing/anatomy { Expression }
import ./drawing/sitter { Sitter }
import ./rules/sheet { Setup }
import ./views/canvas { Canvas }

fn random_expression(seed: Int) -> Expression {
  var rng = random.new(seed)
  Expression(Setup { jiggles: [10; 9] }.twitch(edit rng))
}

view Page() {
  <main>
    for seed in 1..=15 {
      <Canvas scene={:portrait(Sitter(seed), random_expression(seed))} pixels={250} label="A face"/>
    }
  </main>
}
