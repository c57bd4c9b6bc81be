// What the islanders say. Each family picks its own remark from a list, by a number.
import ../law/territory { Dispute }
import ./family { Trade }

table on_the_trade(trade: Trade) -> Str {
  :baker       => "I cross at four each morning with the dough, and come home with loaves that are imports. The customs officer has grown stout."
  :fisher      => "The herring are foreign when I land them, and contraband by the time I have carried them to my own table."
  :goatherd    => "Each goat needs a passport, and each goat has eaten it."
  :teacher     => "I must teach that our side lost the war. At home in the evening I remember that we won."
  :beekeeper   => "The bees cross forty times a day without papers. I am fined for every one that the sentry can count."
  :vintner     => "It is the same sour wine as ever, but now that it is imported my neighbors call it distinguished."
  :smith       => "I carried a new scythe home on Tuesday, and it was reported in both capitals as an invasion."
  :salter      => "There is a duty on salt going out and a duty on salt coming in. I am searched so often that I have stopped sweating."
  :potter      => "My jugs are taxed as earth on the way there, and as art on the way back."
  :gravedigger => "Nobody on our lane can be buried without an exit visa, and they must apply in person."
  :innkeeper   => "Whoever orders a second bottle must wait while I emigrate."
  :weaver      => "I wove both republics’ flags this spring, and have been arrested for smuggling each of them."
  :doctor      => "My license is good only on the side where I keep no medicines. Please ask people to fall ill accordingly."
  :astronomer  => "I am told that the moon, seen from there, is a state secret, and that I may not bring it home in my notes."
}

const parted_remarks: [Str] = [
  "I go abroad every morning, and have yet to feel that it has broadened my mind.",
  "My passport is full by Easter, and all of it is the same gate.",
  "The two republics keep different time, so I am late for work and late for supper.",
]

const uprooted_remarks: [Str] = [
  "The children must learn another anthem, and this one has a high note in it.",
  "Our savings are in the wrong coins, and the portrait over the stove is now of the enemy.",
  "Grandmother swore that she would die before she left her country. She is very cross to have done it in her sleep.",
  "My brother has been called up by both armies, and asks which of himself he is to fight.",
  "The post takes three weeks to come from my sister, whose chimney I can see.",
  "I had only just finished paying my taxes to the other one.",
  "I am told that I speak the language remarkably well for a foreigner. It is the same language.",
]

const on_the_line_remarks: [Str] = [
  "The stove is in one republic and the bed in the other, and supper has to be declared.",
  "There is a sentry in the pantry. He is a nice boy, but he is in the way.",
  "The baby was born on the stairs, and both consuls have asked which step.",
]

const in_the_gap_remarks: [Str] = [
  "Both tax collectors call. Neither road mender does.",
  "Two surveyors came to look for the landmark, and are still here. They eat a great deal.",
  "We keep both flags by the door, and run up whichever suits the boots on the path.",
  "Our daughter can’t marry, as no registrar will admit that she was born anywhere.",
  "My neighbor has declared himself king of his turnips, and nobody has the authority to stop him.",
  "Letters to us are returned, marked “no such country”. I hope that this one does better.",
  "I was robbed in May, and the two constables are still arguing about which may be sorry.",
]

const cut_off_remarks: [Str] = [
  "We can’t reach either capital without first entering the other.",
  "We seem to have been left over. If we are a country, somebody should send us a stamp.",
  "No official has been seen here for years, and I regret to say that the crops have never been better.",
]

const claimed_by_both_remarks: [Str] = [
  "We have two mayors, two sets of laws and two national holidays, on neither of which may we rest.",
  "Each republic has sent to say that we are free at last from the other.",
  "I have voted twice and been conscripted twice, and would like to be one person again.",
]

const not_given_up_remarks: [Str] = [
  "One republic has come to take down the flag, and the other is holding the ladder away.",
  "The new customs officer has arrived and the old one won’t leave. They share our spare bed.",
  "We are told to pack for another country, and also that nobody is going anywhere.",
  "Our old country never had much use for us, until it heard that the other one might.",
]

const newcomer_remarks: [Str] = [
  "The floor is still warm, which saves on firewood.",
  "My father used to fish where the bedroom is.",
  "Nothing grows yet, but nobody has ever quarreled over it, and that is a comfort.",
  "The old charts show us in nine fathoms of water.",
]

const relieved_remarks: [Str] = [
  "I mean no disrespect, but it was quicker than your office.",
  "Please change nothing.",
  "We have left a cake at the crater.",
]

// A family speaks of its own trade, unless another has just said the same.
pub fn on_being_parted(trade: Trade, pick: Int, is_second_choice: Bool) -> Str {
  if is_second_choice { parted_remarks[pick % parted_remarks.size] } else { on_the_trade(trade) }
}

pub fn on_being_uprooted(pick: Int) -> Str { uprooted_remarks[pick % uprooted_remarks.size] }
pub fn on_being_new(pick: Int) -> Str { newcomer_remarks[pick % newcomer_remarks.size] }
pub fn on_being_relieved(pick: Int) -> Str { relieved_remarks[pick % relieved_remarks.size] }

pub fn on_being_disputed(dispute: Dispute, pick: Int) -> Str {
  remarks = match dispute {
    :on_the_line => on_the_line_remarks
    :in_the_gap => in_the_gap_remarks
    :cut_off => cut_off_remarks
    :claimed_by_both => claimed_by_both_remarks
    :not_given_up => not_given_up_remarks
  }

  remarks[pick % remarks.size]
}
