import random

import ./course { copy_of }
import ./fixtures { is_fit_to_fly }

test "surprises are all allowed and all different, and leave the falcon alone" {
  before = copy_of(each(:valley, :moor))
  var rng = random.new(each(1, 2, 3)), dealt = List<Plan>()
  for _ in 0..20 {
    plan = surprise(dealt.last() else before, edit rng)
    expect is_fit_to_fly(plan.sketch.layout()) and not dealt.has(plan)
    expect plan.sketch.falcon == before.sketch.falcon
    dealt.push(plan)
  }
}
