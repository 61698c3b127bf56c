import test_tabs { BrowserTab, css }

// The corners of a drawn path, sorted, so that it doesn't matter which comes first.
pub fn corners(tab: BrowserTab, selector: Str) -> List<Text> {
  path = tab.attribute(css(selector), "d") else ""
  var found = Set<Text>()
  for corner in path.replace("M", "L").replace("Z", "").split('L') {
    if not corner.is_empty() { found.add(corner) }
  }

  var listed = List<Text>()
  for corner in found { listed.push(corner) }
  listed.sorted()
}
