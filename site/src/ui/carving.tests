import test_tabs { css }
import ../baker { open_empty }

with test_tabs

test "the groove's quoted depth follows the width" {
  tab = open_empty()
  tab.type("Width", "25")
  expect tab.texts(css("#depth")) == ["A mark 5.0 mm wide goes about 2.5 mm deep."]
}
