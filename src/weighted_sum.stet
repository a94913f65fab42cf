// What "the exact weighted sum" means, and why adding up gains keeps to it. None of this is run.
part of task

// The definition. Claims have only whole numbers, so fractions are compared by cross-multiplying:
// progress = (the sum of weight × progress over the children) / (the sum of their weights).
spec fn is_weighted_sum(progress: Fraction, children: [Frozen<Task>]) -> Bool {
  top(progress) * sum_bottom(children) * sum_of_weights(children)
    == sum_top(children) * bottom(progress)
}

spec fn top(fraction: Fraction) -> Int { fraction.numerator.value() }

spec fn bottom(fraction: Fraction) -> Int { fraction.denominator.value() }

spec fn sum_of_weights(children: [Frozen<Task>]) -> Int { children.sum(child => child.weight) }

// sum_top / sum_bottom is the sum of weight × progress, by the rule a/b + c/d = (ad + cb) / bd.
spec fn sum_top(children: [Frozen<Task>]) -> Int {
  last = children.last() else return 0
  rest = children[..children.size - 1]
  sum_top(rest) * bottom(last.progress) + last.weight * top(last.progress) * sum_bottom(rest)
}

spec fn sum_bottom(children: [Frozen<Task>]) -> Int {
  claim result > 0

  last = children.last() else return 1
  sum_bottom(children[..children.size - 1]) * bottom(last.progress)
}

// gain = after - before
spec fn is_difference(gain: Fraction, after: Fraction, before: Fraction) -> Bool {
  top(gain) * (bottom(after) * bottom(before))
    == (top(after) * bottom(before) - top(before) * bottom(after)) * bottom(gain)
}

spec fn weighs_the_same(a: Task, b: Task) -> Bool {
  a.weight == b.weight
    and top(a.progress) == top(b.progress)
    and bottom(a.progress) == bottom(b.progress)
}

proof fn nothing_sums_to_nothing(children: [Frozen<Task>]) {
  require every child in children { top(child.progress) == 0 }
  claim sum_top(children) == 0

  if children.size > 0 { nothing_sums_to_nothing(children[..children.size - 1]) }
}

proof fn same_terms_same_sum(a: [Frozen<Task>], b: [Frozen<Task>]) {
  require a.size == b.size, every i in 0..a.size { weighs_the_same(a[i].value, b[i].value) }
  claim sum_top(a) == sum_top(b) and sum_bottom(a) == sum_bottom(b)
  claim sum_of_weights(a) == sum_of_weights(b)

  if a.size > 0 { same_terms_same_sum(a[..a.size - 1], b[..b.size - 1]) }
}

proof fn sums_are_bounded(children: [Frozen<Task>]) {
  claim sum_of_weights(children) >= children.size
  claim 0 <= sum_top(children) <= sum_of_weights(children) * sum_bottom(children)
  claim (sum_top(children) == sum_of_weights(children) * sum_bottom(children))
    == every child in children { child.status.is_complete() }

  if children.last() is some(last) {
    rest = children[..children.size - 1]
    sums_are_bounded(rest)
    term_is_bounded(
      sum_top(rest),
      sum_bottom(rest),
      sum_of_weights(rest),
      top(last.progress),
      bottom(last.progress),
      last.weight,
    )
  }
}

// Adds weight × n/d to a sum t/b whose weights come to `total`.
proof fn term_is_bounded(t: Int, b: Int, total: Int, n: Int, d: Int, weight: Int) {
  require b > 0, d > 0, weight > 0, 0 <= t <= total * b, 0 <= n <= d
  claim 0 <= t * d + weight * n * b <= (total + weight) * (b * d)
  claim (t * d + weight * n * b == (total + weight) * (b * d)) == (t == total * b and n == d)
}

proof fn whole_only_if_all_done(progress: Fraction, children: [Frozen<Task>]) {
  require children.size > 0, is_weighted_sum(progress, children)
  claim 0 <= top(progress) <= bottom(progress)
  claim (top(progress) == bottom(progress))
    == every child in children { child.status.is_complete() }

  sums_are_bounded(children)
  equal_fractions_are_alike(
    top(progress),
    bottom(progress),
    sum_top(children),
    sum_of_weights(children) * sum_bottom(children),
  )
}

proof fn equal_fractions_are_alike(a: Int, b: Int, c: Int, d: Int) {
  require b > 0, d > 0, a * d == c * b, 0 <= c <= d
  claim 0 <= a <= b and (a == b) == (c == d)
}

// Any one child can be added last.
proof fn term_comes_out(children: [Frozen<Task>], at: Int) {
  require 0 <= at < children.size
  claim sum_bottom(children) == sum_bottom(children.without(at)) * bottom(children[at].progress)
  claim sum_top(children)
    == sum_top(children.without(at)) * bottom(children[at].progress)
      + children[at].weight * top(children[at].progress) * sum_bottom(children.without(at))

  rest = children[..children.size - 1]
  others = children.without(at)
  if at < rest.size {
    term_comes_out(rest, at)
    prove others[..others.size - 1] == rest.without(at)
    prove others[others.size - 1] == children[rest.size]
  }
}

// When one child gains, its parent gains that much times the child's share of the weight.
proof fn gain_rolls_up(
  before: [Frozen<Task>],
  after: [Frozen<Task>],
  at: Int,
  child_gain: Fraction,
  gain: Fraction,
  was: Fraction,
  now: Fraction,
) {
  require 0 <= at < before.size, after.size == before.size, after.without(at) == before.without(at)
  require after[at].weight == before[at].weight
  require is_difference(child_gain, after[at].progress, before[at].progress)
  require top(gain) * (bottom(child_gain) * sum_of_weights(before))
    == top(child_gain) * before[at].weight * bottom(gain)
  require is_difference(gain, now, was), is_weighted_sum(was, before)
  claim is_weighted_sum(now, after)

  term_comes_out(before, at)
  term_comes_out(after, at)
  sums_are_bounded(before)
  sum_without(before, at, child => child.weight)
  sum_without(after, at, child => child.weight)
  others = before.without(at)
  gain_algebra(
    sum_top(others),
    sum_bottom(others),
    before[at].weight,
    sum_of_weights(before),
    before[at].progress,
    after[at].progress,
    child_gain,
    gain,
    was,
    now,
  )
}

// The other children come to t/b. One child goes from `from` to `to`, and its parent from `was` to
// `now`.
proof fn gain_algebra(
  t: Int,
  b: Int,
  weight: Int,
  total: Int,
  from: Fraction,
  to: Fraction,
  child_gain: Fraction,
  gain: Fraction,
  was: Fraction,
  now: Fraction,
) {
  require total > 0, is_difference(child_gain, to, from), is_difference(gain, now, was)
  require top(gain) * (bottom(child_gain) * total) == top(child_gain) * weight * bottom(gain)
  require top(was) * (b * bottom(from)) * total
    == (t * bottom(from) + weight * top(from) * b) * bottom(was)
  claim top(now) * (b * bottom(to)) * total == (t * bottom(to) + weight * top(to) * b) * bottom(now)

  // The parent's change and the child's, each as a top and a bottom.
  rise = top(now) * bottom(was) - top(was) * bottom(now)
  run = bottom(now) * bottom(was)
  child_rise = top(to) * bottom(from) - top(from) * bottom(to)
  child_run = bottom(to) * bottom(from)
  equality_carries(
    top(gain),
    bottom(gain),
    top(child_gain) * weight,
    bottom(child_gain) * total,
    child_rise * weight,
    child_run * total,
  )
  equality_carries(rise, run, top(gain), bottom(gain), child_rise * weight, child_run * total)
  factor_cancels(
    bottom(was) * bottom(from),
    top(now) * (b * bottom(to)) * total,
    (t * bottom(to) + weight * top(to) * b) * bottom(now),
  )
}

// If a/b = c/d and c/d = e/f, then a/b = e/f.
proof fn equality_carries(a: Int, b: Int, c: Int, d: Int, e: Int, f: Int) {
  require d > 0, a * d == c * b, c * f == e * d
  claim a * f == e * b
}

proof fn factor_cancels(factor: Int, a: Int, b: Int) {
  require factor > 0, factor * a == factor * b
  claim a == b
}

// The children so far come to t/b, which is `was` of their parent. The next adds its share.
proof fn share_adds_up(
  t: Int,
  b: Int,
  weight: Int,
  total: Int,
  child: Fraction,
  share: Fraction,
  was: Fraction,
  now: Fraction,
) {
  require top(was) * b * total == t * bottom(was)
  require top(share) * (bottom(child) * total) == top(child) * weight * bottom(share)
  require top(now) * (bottom(was) * bottom(share))
    == (top(was) * bottom(share) + top(share) * bottom(was)) * bottom(now)
  claim top(now) * (b * bottom(child)) * total
    == (t * bottom(child) + weight * top(child) * b) * bottom(now)

  factor_cancels(
    bottom(was) * bottom(share),
    top(now) * (b * bottom(child)) * total,
    (t * bottom(child) + weight * top(child) * b) * bottom(now),
  )
}
