// Tests of what `count` prints.
import server/scenarios { run_command, write_file }
import ../main { printed, with_tool }

test "count prints the plain counts, and lists the repeats if asked" with scenarios {
  with_tool(() => {
    write_file("text", "Grüße per E-Mail. Bis bald. Bis bald.")
    counts = """
                                 In all  In repeats
      Sentences                       3           1
      Words                           7           2
      Characters with spaces         37           9
      Characters without spaces      31           8
      """
    expect run_command("count text") == printed(counts)
    expect run_command("count text --repeats")
      == printed("{counts}\n\nRepeats  Sentence\n      1  Bis bald.")
  })
}

test "--paragraph-per-line counts no space for a line break" with scenarios {
  with_tool(() => {
    write_file("text", "one\ntwo\n")
    expect run_command("count text").stdout.contains("with spaces          7")
    expect run_command("count text --paragraph-per-line").stdout.contains("with spaces          6")
    expect run_command("count text --repeats").stdout.ends_with("\n\nNo sentence is repeated.\n")
  })
}

test "a page break inside a sentence doesn't get its start discounted" with scenarios {
  with_tool(() => {
    write_file(
      "text",
      "Please read the\n\n\u{c}manual first.\n\nPlease read the\n\u{c}warranty too.\n",
    )
    expect run_command("count text --repeats") == printed("""
                                 In all  In repeats
      Sentences                       2           0
      Words                          10           0
      Characters with spaces         58           0
      Characters without spaces      50           0

      No sentence is repeated.
      """)
  })
}

test "Chinese and Japanese commas and colons separate words, and end no sentence" with scenarios {
  with_tool(() => {
    write_file("text", "PDF、Word，Excel；Visio：Teams\n")
    expect run_command("count text --repeats") == printed("""
                                 In all  In repeats
      Sentences                       1           0
      Words                           5           0
      Characters with spaces         26           0
      Characters without spaces      26           0

      No sentence is repeated.
      """)
  })
}
