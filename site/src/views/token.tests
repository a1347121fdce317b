import test_tabs
import ../page_helpers { attribute_of, open_page }

test "each kind's token has its own icon" {
  expect Kind.all.map(icon_of) == [icons.fish, icons.sparkles, icons.bird]
}

test "a token is the color of the creatures that it stands for" with test_tabs {
  tab = open_page()
  for kind in Kind.all {
    expect attribute_of(tab, ".kind-{kind.name} .token > circle", "fill")
      == attribute_of(tab, ".kind-{kind.name} .specimen:first-child .body", "fill")
  }
}
