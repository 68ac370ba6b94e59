expect parse("  ") == :blank
expect parse("JOIN Den\tAnn") == :join("den", "ann")
expect parse("say  Hello,   Zoë") == :at_table(:say("Hello, Zoë"))
expect parse("say") fails :usage("say TEXT")
expect parse("join den") fails :usage("join TABLE NAME")
expect parse("join den <ann>") fails :bad_name
expect parse("join den abcdefghijklmnopq") fails :bad_name
expect parse("inspect Bob HAT") == :at_table(:move(:inspect("bob", :hat)))
expect parse("inspect bob tail") fails :no_such_feature
expect parse("declare FEZ") == :at_table(:move(:declare([Detail { feature: :hat, value: 3 }])))
expect parse("declare hat fez") fails :no_such_word("hat")
expect parse("Trace EVE 2 Bob") == :at_table(:move(:trace("eve", 2, "bob")))
expect parse("trace eve -1 bob") fails :bad_round
expect parse("untrace eve {"9".repeat(30)}") fails :bad_round
expect parse("untrace eve 2 bob") fails :usage("untrace NAME ROUND")
expect parse("hello") fails :unknown_command
expect parse("say hi\rann leaves.") fails :unreadable
expect parse("say hi\u{1b}[2K") fails :unreadable
expect parse("say hi\u{2028}ann leaves.") fails :unreadable
expect parse([u8(255)]) fails :unreadable

test "any line is parsed or refused" (line: List<u8>) {
  _ = parse(line) catch _ {}
}
