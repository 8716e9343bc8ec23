fn in_order(names: [Str]) -> Text { names.sorted_by(it => alphabetical(it)).join("|") }

expect in_order(["Zetland", "Østerport", "Łódź", "Otley", "Lydd", "Ærø", "Avon"])
  == "Ærø|Avon|Łódź|Lydd|Østerport|Otley|Zetland"

// An accent may be a character of its own.
expect in_order(["Elm", "E\u{301}cluse", "Eden"]) == "E\u{301}cluse|Eden|Elm"

expect in_order(["Inn 10", "Inn 2"]) == "Inn 2|Inn 10"
expect in_order([" York", "Travel  Lodge", "Travel Inn"]) == "Travel Inn|Travel  Lodge| York"

// README.md gives these limits.
expect in_order(["Þing", "Ωμέγα", "Zetland", "Åre"]) == "Åre|Zetland|Þing|Ωμέγα"
