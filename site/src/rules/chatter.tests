const scripts = embed "../boards/story/"

// The same speech, with an x for everything but its spaces and punctuation.
fn blanked(speech: Str) -> Text {
  var blank = ""
  for letter in speech.chars {
    blank.push_char(if ` .,:;!?'"-`.contains("{letter}") { letter } else { 'x' })
  }

  blank
}

// Static covers only ASCII, so this also fails if a script is given a letter with an accent.
test "static gives away nothing of any call but its punctuation and the lengths of its words" {
  calls = scripts.flat_map(((_, script)) => read_script(script.utf8_lossy()))
  expect calls.size > 80
  for call in calls {
    blank = Call { ..call, says: blanked(call.says), reply: blanked(call.reply) }
    expect listen(call, 0, [:overrun(0, 0)]) == listen(blank, 0, [:overrun(0, 0)])
  }
}
