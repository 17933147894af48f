// The ink and the fog on land that had some of each, once this verdict has stood for a while.
fn ink_and_fog(verdict: Verdict) -> (F32, F32) {
  var domain = Domain { town: Vec2.zero(), region: :heartland, tint: tints[0], ink: 0.5, fog: 0.5 }
  domain.show(verdict, 3)
  (domain.ink, domain.fog)
}

expect ink_and_fog(:exact) == (0, 0)
expect ink_and_fog(:misled) == (1, 0)
expect ink_and_fog(:unsure) == (0, 1)
expect ink_and_fog(:cut_off) == (0, 1)
