expect parse("  JOIN Ann ") == :join("ann", "london")
expect parse("join ann bath") == :join("ann", "bath")
expect parse("") is none
expect parse("join abcdefghijklm") fails Refusal { .. }
expect parse("join a\rb:") fails Refusal { .. }

expect parse(each("invite", "invite easy")) == :in_town(:invite(:easy))
expect parse("Invite HARD") == :in_town(:invite(:hard))
expect parse("dismiss Wren") == :in_town(:dismiss("wren"))

expect parse(
  each("invite clever", "invite hard easy", "dismiss", "dismiss a\u{1b}b")
) fails Refusal { .. }

expect parse("levy 1, 3, 7") == :in_town(:play(:levy([1, 3, 7])))
expect parse("brick n1 w6") == :in_town(:play(:order([:brick(0), :brick(23)])))
expect parse("merge e3+e2+e1") == :in_town(:play(:order([:merge(6), :merge(7)])))
expect parse(each("brick", "open n1 n7", "levy 1 two", "done now")) fails Refusal { .. }

expect parse(
  each("merge", "merge n1", "merge n1 n1", "merge n6 e1", "merge n1 n2 n4")
) fails Refusal { .. }

test "no line makes the parser panic" (rest: List<u8>) {
  verb = each("", "join ", "merge ", "levy ", "house ")
  _ = parse(concat([verb, rest])) catch _ {}
}
