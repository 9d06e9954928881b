// Each paragraph's sentences join up to it, so all the sentences join up to all the paragraphs.
part of document

proof fn sentences_rejoin(whole: [Text]) {
  require every each in whole { sentences.sentences_of(each) returns _ }
  decreases whole.size

  claim whole.flat_map(each => sentences.sentences_of(each)).join("") == whole.join("")

  if whole.last() is some(last) {
    before = whole[..whole.size - 1]
    sentences_rejoin(before)
    joins_in_parts(
      before.flat_map(each => sentences.sentences_of(each)),
      sentences.sentences_of(last),
    )
  }
}

proof fn joins_in_parts(start: [Text], rest: [Text]) {
  decreases rest.size

  claim (start + rest).join("") == start.join("") + rest.join("")

  if not rest.is_empty() { joins_in_parts(start, rest[..rest.size - 1]) }
}
