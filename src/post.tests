import ./samples { direct, letter_by }

expect mail_days(:alder, :lorne) == 3 and mail_days(:alder, :gannet) == 2
expect mail_days(:alder, :alder) == 1

test "a letter can be collected once, by its reader, at its port, after it lands" {
  letter = letter_by(:you, 1, :ask, :haven, 9)
  var post = Post.new()
  post.accept(letter, 0)
  expect post.collect(:partner, :lorne, 3) == []
  expect post.collect(:partner, :marram, 4) == []
  expect post.collect(:you, :lorne, 4) == []
  expect post.collect(:partner, :lorne, each(4, letters.last_day)) == direct([letter])
  expect post.collect(:partner, :lorne, letters.last_day) == []
}

test "fog lets a later letter overtake an earlier one" {
  first = letter_by(:you, 1, :ask, :haven, 9)
  second = letter_by(:you, 2, :cancel, :haven, 9)
  var post = Post.new()
  post.accept(first, 2)
  post.accept(second, 0)
  expect post.collect(:partner, :lorne, 5) == direct([second])
  expect post.collect(:partner, :lorne, 6) == direct([first])
}

const lorne_to_haven = Address { from: :lorne, to: :haven }

test "a letter that's sent on is collected only at the end of its new trip" {
  letter = letter_by(:you, 1, :ask, :haven, 9)
  var post = Post.new()
  post.accept(letter, 0)
  post.send_on(:partner, [lorne_to_haven], 4, 1)
  expect post.envelopes[0].trip == Trip { from: :lorne, to: :haven, left: 4, lands: 7 }
  expect post.collect(:partner, :lorne, 7) == [] and post.collect(:partner, :haven, 6) == []
  expect post.collect(:partner, :haven, 7) == [Delivery { letter, sent_on_by: [:lorne] }]
}

test "a letter isn't sent on before it lands, by its writer's address, or by another port's" {
  (reader, from, today) =
    each((Who.partner, Port.lorne, 3), (Who.you, Port.lorne, 4), (Who.partner, Port.alder, 4))
  var post = Post.new()
  post.accept(letter_by(:you, 1, :ask, :haven, 9), 0)
  before = copy post
  post.send_on(reader, [Address { from, to: :haven }], today, 0)
  expect post == before
}
