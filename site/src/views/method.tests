import test_tabs { css, open_tab }

with test_tabs

test "how it's measured says which gaps are averaged, and which meeting is traced" {
  tab = open_tab("/")
  for words in [
    "just the buses that arrive in your hours",
    "its first meeting",
    "its last shared stop",
  ] {
    expect tab.has_text(css(".method"), words)
  }
}

test "how it's measured gives the remedies' rules and their two limits" {
  tab = open_tab("/")
  for words in [
    "one half",
    "7 to 9 am or 4 to 7 pm",
    "22 seconds",
    "half as long",
    "3 minutes at most",
    "the invented town’s",
    "waits for the next",
    "on a trip from Library",
  ] {
    expect tab.has_text(css(".method"), words)
  }
}
