// Tests of what `count` prints.
import server/scenarios { run_command, write_file }
import ../main { printed, with_tool }

test "count prints the plain counts, and lists the repeats if asked" with scenarios {
  with_tool(() => {
    write_file("text", "Grüße per E-Mail. Bis bald. Bis bald.")
    counts = """
                                 In all  In repeats
      Sentences                       3           1
      Words                           7           2
      Characters with spaces         37           9
      Characters without spaces      31           8
      """
    expect run_command("count text") == printed(counts)
    expect run_command("count text --repeats")
      == printed("{counts}\n\nRepeats  Sentence\n      1  Bis bald.")
  })
}

test "--paragraph-per-line counts no space for a line break" with scenarios {
  with_tool(() => {
    write_file("text", "one\ntwo\n")
    expect run_command("count text").stdout.contains("with spaces          7")
    expect run_command("count text --paragraph-per-line").stdout.contains("with spaces          6")
    expect run_command("count text --repeats").stdout.ends_with("\n\nNo sentence is repeated.\n")
  })
}

test "a page break inside a sentence doesn't get its start discounted" with scenarios {
  with_tool(() => {
    write_file(
      "text",
      "Please read the\n\n\u{c}manual first.\n\nPlease read the\n\u{c}warranty too.\n",
    )
    expect run_command("count text --repeats") == printed("""
                                 In all  In repeats
      Sentences                       2           0
      Words                          10           0
      Characters with spaces         58           0
      Characters without spaces      50           0

      No sentence is repeated.
      """)
  })
}

test "Chinese and Japanese commas and colons separate words, and end no sentence" with scenarios {
  with_tool(() => {
    write_file("text", "PDF、Word，Excel；Visio：Teams\n")
    expect run_command("count text --repeats") == printed("""
                                 In all  In repeats
      Sentences                       1           0
      Words                           5           0
      Characters with spaces         26           0
      Characters without spaces      26           0

      No sentence is repeated.
      """)
  })
}

test "a word processor's file has its headings and sentences matched" with scenarios {
  text = "\u{feff}Safety\r\nUnplug the kettle. Let it cool down.\r\n"
    + "Cleaning\r\nUnplug the kettle.\r\nSafety\r\n"
  with_tool(() => {
    write_file("text", text)
    expect run_command("count text --repeats --paragraph-per-line") == printed("""
                                 In all  In repeats
      Sentences                       6           2
      Words                          13           4
      Characters with spaces         74          24
      Characters without spaces      66          22

      Repeats  Sentence
            1  Unplug the kettle.
            1  Safety
      """)
  })
}

test "a repeat is listed once, however it's spaced, wrapped or encoded" with scenarios {
  text = "Un café noir.\n\nUn  cafe\u{301}\nnoir.\n\nUn\u{a0}ca\u{ad}fé noir.\n\n"
    + "Grüße 👩‍👩‍👧 per E-Mail.\n"
  with_tool(() => {
    write_file("text", text)
    expect run_command("count text --repeats") == printed("""
                                 In all  In repeats
      Sentences                       4           2
      Words                          12           6
      Characters with spaces         59          27
      Characters without spaces      49          22

      Repeats  Sentence
            2  Un café noir.
      """)
  })
}

test "a sentence goes on after a short form, and ends after a word, a sign or a quote"
    with scenarios {
  text = "Ask ex-Gov. Smith today. Ask ex-Gov. Jones today.\n\n"
    + "Send an E-Mail. Send an E-Mail.\n\nIt isn't. It isn't.\n\n"
    + "Take a third off (33%). Take a third off (33%).\n\nSave it (PDF). Save it (PDF).\n\n"
    + "Type \".\" First of all. Type \".\" Last of all.\n\n„Es regnet. “ „Es regnet. “\n"
  with_tool(() => {
    write_file("text", text)
    expect run_command("count text --repeats") == printed("""
                                 In all  In repeats
      Sentences                      13           4
      Words                          46          12
      Characters with spaces        246          60
      Characters without spaces     203          51

      Repeats  Sentence
            1  Send an E-Mail.
            1  It isn't.
            1  Take a third off (33%).
            1  „Es regnet. “
      """)
  })
}

test "no kind of ordinal is listed as a repeat, and a year ends its sentence" with scenarios {
  text = "MCMXC. Open the tap.\n\nMCMXC. Close the lid.\n\n"
    + "۱۲. Open the tap.\n\n۱۲. Close the lid.\n\n"
    + "12। Open the tap.\n\n12। Close the lid.\n\n"
    + "1°. Open the tap.\n\n1°. Close the lid.\n\n"
    + "It was 1999. Go on.\n\nGo on.\n"
  with_tool(() => {
    write_file("text", text)
    expect run_command("count text --repeats") == printed("""
                                 In all  In repeats
      Sentences                      11           1
      Words                          39           2
      Characters with spaces        171           6
      Characters without spaces     142           5

      Repeats  Sentence
            1  Go on.
      """)
  })
}

test "Chinese and Japanese repeats are found, whatever their stops or wrapping" with scenarios {
  text = "水を入れる。水を入れる｡\n\n真的吗?!真的吗?!真的吗?!\n\n"
    + "请乘坐北京-上海的列车。请乘坐北京-\n上海的\n列车。\n"
  with_tool(() => {
    write_file("text", text)
    expect run_command("count text --repeats") == printed("""
                                 In all  In repeats
      Sentences                       7           4
      Words                          39          21
      Characters with spaces         51          28
      Characters without spaces      51          28

      Repeats  Sentence
            1  水を入れる｡
            2  真的吗?!
            1  请乘坐北京-上海的列车。
      """)
  })
}
