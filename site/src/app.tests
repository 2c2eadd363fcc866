import test_tabs { css, open_tab }

with test_tabs

test "each solvent is drawn where its three values put it" {
  tab = open_tab("/")
  expect tab.texts(css(".solvent text")) == ["Isooctane", "Xylene", "Acetone", "Ethanol"]

  // Acetone is 47, 32 and 21: across by 47 + 32 / 2, and up by 32% of the height of 86.6.
  dot = css(".solvent[data-name=Acetone] circle")
  expect number(tab.attribute(dot, "cx")).is_near(63.0, 0.01)
  expect number(tab.attribute(dot, "cy")).is_near(86.6 * 0.68, 0.01)
}

fn number(text: Text?) -> F64 { text?.to_float() else panic("that's not a number") }
