import ./samples { letter_by }

expect mail_days(:alder, :lorne) == 3 and mail_days(:alder, :gannet) == 2
expect mail_days(:alder, :alder) == 1

test "a letter can be collected once, by its reader, at its port, after it lands" {
  letter = letter_by(:you, 1, :ask, :haven, 9)
  var post = Post.new()
  post.mail(letter, 0)
  expect post.collect(:partner, :lorne, 3) == []
  expect post.collect(:partner, :marram, 4) == []
  expect post.collect(:you, :lorne, 4) == []
  expect post.collect(:partner, :lorne, each(4, letters.last_day)) == [letter]
  expect post.collect(:partner, :lorne, letters.last_day) == []
}

test "fog lets a later letter overtake an earlier one" {
  first = letter_by(:you, 1, :ask, :haven, 9)
  second = letter_by(:you, 2, :cancel, :haven, 9)
  var post = Post.new()
  post.mail(first, 2)
  post.mail(second, 0)
  expect post.collect(:partner, :lorne, 5) == [second]
  expect post.collect(:partner, :lorne, 6) == [first]
}
