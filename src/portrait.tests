import ./drawings { read_back }
import ./rigs { Growths, grown }
import ./skeleton

test "the picture has every joint once, with a bone to its parent" (steps: Growths) {
  tree = grown(steps)
  read_back(of("tree", Anatomy(tree)).svg())[0].expect_whole(tree)
}

test "a name can't break the picture" {
  svg = of("a&b", Anatomy(skeleton.parse("<script>\n\"x\" <script>"))).svg()
  expect not svg.contains("<script>") and svg.contains("&lt;script&gt;") and svg.contains("a&amp;b")
}
