// What the server saves, and the rules that every change has to keep. Rows are held in memory, and
// each change is synced to a log on disk before the reply is sent.
import server/members
import server/saved_state
import server/store { InMemory, Table }
import ./roles { Role }
import ./rows/person { Person, PersonIndexes }
import ./rules/people_rules

pub type State {
  pub people: Table<Text, Person, InMemory, PersonIndexes> = Table(),  // by account id
}

pub State is store.Tables

pub const database = saved_state.Database<State>.new()

// Users sign in with an email address that they've shown is theirs. Their session is in a cookie.
pub const store_options: saved_state.Options = saved_state.Options {
  members: members.Options {
    token_transport: :cookie,
    names: :confirmed_emails,
    // So that an admin who leaves can be removed by another.
    top_role: Role.admin.rank(),
  },
}

pub State is saved_state.Stored {
  keeps_members = true
  keeps_jobs = true
  staff_role = Role.moderator.rank()  // The lowest rank for an export that takes `Staff`.

  // This runs after every change, whichever mutation, job or sign-up made it. If a rule is broken,
  // nothing is saved. Each `proved require` has `stet prove` show that no change ever breaks it.
  fn rules(before: State, after: State, edit tx: saved_state.Tx) {
    kept_places = tx.keeps_rule(
      "nobody is forgotten, and a regular stays one",
      people_rules.nobody_loses_their_place(before, after),
    )
    proved require kept_places

    kept_regulars = tx.keeps_rule(
      "becoming a regular takes five posts or a moderator",
      people_rules.regulars_have_earned_it(before, after, tx),
    )
    proved require kept_regulars
  }
}

pub fn State.name_of(self, id: Str) -> Text {
  @people.get(id)?.name else panic("every account has a row, and none is ever removed")
}

pub fn State.is_regular(self, id: Str) -> Bool {
  @people.get(id) is some(found) and found.regular_since is not none
}
