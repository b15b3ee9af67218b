import ./samples { low_flow, oxidation, placement_of, rich_feed, typo }

test "the cases before an untraced one keep their verdicts" {
  cases = Cases(oxidation(upsets: [rich_feed, typo, low_flow]))
  outcome = judge(cases, placement_of([0, 6, 6, 0, 0, 0]))
  expect outcome.by_case.map(judged => judged.verdict.is_rejected) == [false, true]
  expect outcome.untraced == UntracedCase { name: "typo", reason: :overflow }
}

test "the first case that can't be traced is blamed, and no later one is tried" {
  names: List<Text> = ["normal", "rich-feed", "low-flow"]
  first_bad = each(0..3)
  var tried = List<Text>()
  outcome = try_in_order(Cases(oxidation(upsets: [rich_feed, low_flow])), case => {
    tried.push(case.name)
    if tried.size > first_bad { fail Untraceable.unresolved }
    tried.size
  })

  expect tried == names[..=first_bad] and outcome.by_case.size == first_bad
  expect outcome.untraced == UntracedCase { name: names[first_bad], reason: :unresolved }
}
