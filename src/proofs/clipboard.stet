part of clipboard

// Whatever tags are moved about at the two seams, the words are those of a plain splice, so long as
// a seam that kept words apart still does.
proof fn seams_keep_words(
  before: [Item],
  left: [Item],
  inner: [Item],
  right: [Item],
  after: [Item],
) {
  require words(left) == words(before), words(right) == words(after)
  require ends_in_word(before) or not ends_in_word(left) or seen(inner).first() == :gap
  require starts_in_word(after) or not starts_in_word(right) or seen(left + inner).last() == :gap
  claim words(left + inner + right)
    == words(spliced(before, inner, after, not ends_in_word(left), not starts_in_word(right)))

  spec first = before + gap_if(not ends_in_word(left))
  spec last = gap_if(not starts_in_word(right)) + after
  items.words_of_parts(gap_if(not starts_in_word(right)), after)
  prove words(last) == words(after) and words(first) == words(before)

  items.word_ends(left + inner)
  items.words_of_parts(left + inner, right)
  items.words_of_parts(left + inner, last)
  prove words(left + inner + right) == words(left + inner + last)

  items.words_of_parts(left, inner + last)
  items.words_of_parts(first, inner + last)
}

// `first` reads as `left`, `inner` and the `closing` tags do.
proof fn finish_paste(
  before: [Item],
  left: [Item],
  inner: [Item],
  closing: [Item],
  first: [Item],
  last: [Item],
  after: [Item],
) {
  require words(left) == words(before), words(last) == words(after), are_tags(closing)
  require seen(first) == seen(left + inner) + seen(closing)
  require ends_in_word(before) or not ends_in_word(left) or seen(inner).first() == :gap
  require starts_in_word(after) or not starts_in_word(last) or seen(first).last() == :gap
  claim words(first + last) == words(
    spliced(before, inner, after, not ends_in_word(left), not starts_in_word(closing + last))
  )

  items.same_words_if_seen_alike(first + last, left + inner + (closing + last))
  items.leading_tags_add_no_words(closing, last)
  prove every role in seen(closing) { role is :gap }
  seams_keep_words(before, left, inner, closing + last, after)
}
