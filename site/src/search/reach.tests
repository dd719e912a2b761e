import ../manual/source

// The section is in 2.0, 3.0 and 5.0, and its wording in 2.0 doesn't match.
fn advice_in(release: Release) -> List<(Release, MissReason)> {
  section = source.parse("[2-3,5] ## fans: Fans\n[3-] They spin.", []).sections[0]
  misses([Reach { section, releases: [:v3, :v5] }], release)
    .map(miss => (miss.nearest, miss.reason))
}

test "a section that comes, goes and comes back has a reason and a link for each release" {
  expect advice_in(:v1) == [(:v3, :absent(:not_yet(:v2)))]
  expect advice_in(:v2) == [(:v3, :worded_differently)]
  expect advice_in(each(:v3, :v5)) == []
  expect advice_in(:v4) == [(:v5, :absent(:comes_back(:v3, :v5)))]
  expect advice_in(:v6) == [(:v5, :absent(:removed(:v5)))]
}
