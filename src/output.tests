expect shown("PX-200/é") == "PX-200/é"
expect shown("") == `""`
expect shown("north well") == `"north well"`
expect shown("a=b") == `"a=b"`
expect shown(`a"\`) == `"a\"\\"`
expect shown("a\nset rpm\u{1b}") == `"a\u{a}set rpm\u{1b}"`
