test "no line can make the parser panic" (line: List<u8>, at: Size, words: List<Text>) {
  _ = parse(line) catch _ { Request.help }

  verb = manual[at % manual.size].0.cut(' ').0
  _ = parse("{verb} {words.join(" ")}") catch _ { Request.help }
}

test "a command that's misused shows its form" {
  forms = manual.map(entry => if entry.0.starts_with("PLAN") { "PLAN [JACK]" } else { entry.0 })
  form = forms[each(0..forms.size)]
  expect parse(
    "{form.cut(' ').0.lower_ascii()} a b except up down north south east west"
  ) fails Refusal.usage(form)
}

expect intent_of(each("", "NEWEL post", "NE W", "SHOW new", "DELETE a b", "REHEARSAL")) is :other
