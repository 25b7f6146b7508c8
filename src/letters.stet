// What a letter says, and which plan a bundle of letters adds up to.
import ./chart { Port }

// The game is lost if the travelers are still apart on this morning.
pub const last_day = 17

pub type Day = Int where 1 <= it <= last_day
pub type Who = you | partner

pub fn Who.other(self) -> Who {
  if self is :you { :partner } else { :you }
}

// The card that a letter is written on.
pub table Card | title: Str {
  promise      | "Promise"
  ask          | "Ask"
  cancel       | "Cancel"
}

pub data Meeting { port: Port, day: Day }

// `from` is the postmark, and `to` is the port that it's mailed to. Being sent on changes neither.
pub data Letter {
  writer: Who,
  written: Day,
  card: Card,
  meeting: Meeting,
  from: Port,
  to: Port,
  // The ports that the writer could get to when writing. Only your partner's letters say.
  reach: List<Port>? = none,
}

// A later letter has a larger number, and yours counts as the later of two from the same day.
pub fn Letter.recency(self) -> Int {
  2 * @written + if @writer is :you { 1 } else { 0 }
}

// A promise says where its writer is going. The writer of any other card waits for an answer.
pub fn Letter.reply_port(self) -> Port {
  if @card is :promise { @meeting.port } else { @from }
}

// Each case but the first holds the most recently written promise or ask.
pub type Plan = unmade | standing(Letter) | called_off(Letter)

pub spec fn is_later(letter: Letter, other: Letter) -> Bool {
  letter.written > other.written
    or (letter.written == other.written and letter.writer is :you and other.writer is :partner)
}

// A plan is a promise or an ask. This says that `plan` is one of `letters`, and none is later.
pub spec fn is_newest_plan(plan: Letter, letters: [Letter]) -> Bool {
  letters.has(plan)
    and plan.card is not :cancel
    and every other in letters { other.card is :cancel or not is_later(other, plan) }
}

pub spec fn is_canceled(plan: Letter, letters: [Letter]) -> Bool {
  any other in letters {
    other.card is :cancel and other.meeting == plan.meeting and is_later(other, plan)
  }
}

pub fn current_plan(letters: [Letter]) -> Plan {
  claim match result {
    :unmade => every letter in letters { letter.card is :cancel }
    :standing(plan) => is_newest_plan(plan, letters) and not is_canceled(plan, letters)
    :called_off(plan) => is_newest_plan(plan, letters) and is_canceled(plan, letters)
  }

  plans = letters.filter(letter => letter.card is not :cancel)
  newest = plans.max_by(letter => letter.recency()) else return :unmade
  is_off = letters.any(letter => {
    letter.card is :cancel
      and letter.meeting == newest.meeting
      and letter.recency() > newest.recency()
  })

  if is_off { :called_off(newest) } else { :standing(newest) }
}

// Nobody writes twice in a day.
pub spec fn is_one_a_day(letters: [Letter]) -> Bool {
  every a in letters {
    every b in letters {
      if a.writer == b.writer and a.written == b.written { a == b }
    }
  }
}

// The post can't change anyone's mind by shuffling their letters.
pub proof fn arrival_order_is_ignored(letters: [Letter], shuffled: [Letter]) {
  require is_permutation(letters, shuffled), is_one_a_day(letters)
  claim current_plan(letters) == current_plan(shuffled)
}
