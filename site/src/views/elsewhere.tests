import ../manual/source
import ../search/reach { Reach }

test "a section that comes back isn't just said to be removed" {
  section = source.parse("[1,4-] ## fans: Fans", []).sections[0]
  misses = reach.misses([Reach { section, releases: [:v4] }], each(:v2, :v3))
  expect misses.map(explanation) == ["Removed after 1.0, and back in 4.0"]
}
