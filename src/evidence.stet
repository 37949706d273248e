// How much it takes to guess that one message replies to another.
import ./headers
import ./message { Message }

pub const window_days = 90

// When the reply was sent, compared with the likely parent.
pub type Timing = soon_after | long_after | before | unknown

// Unrelated posts often share a title such as Help, so a short one that matches is no evidence.
pub type Subjects = same | too_short | different

pub data Evidence {
  looks_like_reply: Bool,  // its subject has "Re:", or its text has a line such as "Ann wrote:"
  subjects: Subjects,
  timing: Timing,
  quoted_words: Size,
  matched_words: Size,  // those of them that the likely parent wrote, and no other post did
}

// Whether this gives the subjects and dates that these two posts really have.
pub spec fn Evidence.compares(self, reply: Message, parent: Message) -> Bool {
  (asked, answered) = (parent.date().when, reply.date().when)
  is_dated = not answered.is_unknown and not asked.is_unknown
  seconds = answered.unix_seconds - asked.unix_seconds
  is_equal = reply.post.topic == parent.post.topic
  (@subjects is :different) == (not is_equal)
    and (@subjects is :same) == (is_equal and headers.word_count(reply.post.topic) >= 3)
    and match @timing {
      :soon_after => is_dated and 0 <= seconds <= 90 * 86_400
      :long_after => is_dated and seconds > 90 * 86_400
      :before => is_dated and seconds < 0
      :unknown => not is_dated
    }
}

pub type Doubt = not_a_reply | sent_before | sent_long_after | too_few_words | mostly_other_words

pub fn subjects(parent_topic: Str, reply_topic: Str) -> Subjects {
  if parent_topic != reply_topic { return :different }
  if headers.word_count(reply_topic) < 3 { :too_short } else { :same }
}

pub fn timing(parent: Moment?, reply: Moment?) -> Timing {
  (some(asked), some(answered)) = (parent, reply) else return :unknown
  if answered < asked { return :before }
  if answered - asked <= 24h * window_days { :soon_after } else { :long_after }
}

// A longer quote makes up for a short or changed subject, or an unknown date.
table words_needed(titles: Subjects, when: Timing) -> Int {
  :same | :soon_after => 6
  :same | _           => 20
  _     | :soon_after => 20
  _     | _           => 40
}

// Returns why this isn't enough for a guess, or none if it is.
pub fn Evidence.doubt(self) -> Doubt? {
  // The table in README.md. By it, no subject and no date is ever enough without a real quote, in a
  // message that reads as a reply.
  claim (result is none)
    == (@looks_like_reply and 3 * @matched_words >= @quoted_words and match @timing {
      :soon_after => @matched_words >= if @subjects is :same { 6 } else { 20 }
      :unknown => @matched_words >= if @subjects is :same { 20 } else { 40 }
      :before | :long_after => false
    })

  if not @looks_like_reply { return :not_a_reply }
  if @timing is :before { return :sent_before }
  if @timing is :long_after { return :sent_long_after }
  if @matched_words < words_needed(@subjects, @timing) { return :too_few_words }

  // Otherwise the real parent is probably missing, and this post only has a phrase in common with
  // it.
  if @matched_words * 3 < @quoted_words { return :mostly_other_words }
  none
}
