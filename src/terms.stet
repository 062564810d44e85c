// What a query goes by: the forms as the survey has them, or with --types, their types.
//
// Each query that takes --types is given the stored index and its Terms, and uses these methods to
// put whatever it reads in those terms.
import ./index { Index, Question, Unreadable }
import ./placing { Reply }
import ./types { Types }
import ./usage { Usage }

pub type Terms = forms | types(Types)

pub fn Terms.of_index(self, take stored: Index) -> Index {
  match self {
    :forms => stored
    :types(types) => stored.regrouped(types)
  }
}

// A query about one question needn't wait for all the others to be regrouped.
pub fn Terms.of_question(self, stored: Question) -> Question {
  match self {
    :forms => stored
    :types(types) => stored.regrouped(types)
  }
}

pub fn Terms.of_replies(self, atlas: Index, take replies: List<Reply>) -> List<Reply> {
  match self {
    :forms => replies
    :types(types) => replies.map(reply => reply.regrouped(atlas, types))
  }
}

// Returns the stored question's forms that each listed type gathers. A form gathers none.
pub fn Terms.gathered(
  self,
  atlas: Index,
  stored: Question,
  listed: [Usage],
) -> Map<Text, List<Text>> fails Unreadable {
  :types(types) = self else return Map()
  forms = usage.of_question(atlas, stored).map(used => used.form)
  types.gather(stored.name, forms, listed.map(used => used.form))
}

// Says that no village has this form or type. A type that none has may be a form that some do say.
pub fn Terms.unheard(self, name: Str, question: Str) -> Text {
  match self {
    :forms => "no village says \"{name}\" for \"{question}\""
    :types(_) => "no village has the type \"{name}\" for \"{question}\""
  }
}
