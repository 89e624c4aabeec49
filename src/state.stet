// What the server saves, and the rules that it follows. Rows are held in memory, and each change is
// synced to a log on disk before the reply is sent.
import server/members
import server/private_rows { Private }
import server/saved_state
import server/store
import ../share/roles { Role }
import ./job_rules
import ./people_rules
import ./rating_rules
import ./rows { Decision, Job, JobIndexes, Rating, Sender, Style, StyleIndexes, UserName }
import ./sign_off_rules
import ./style_rules

// access.stet says who may see these rows.
pub type State {
  // By user id. Show these to others, and not email addresses.
  pub names: store.Table<Text, UserName> = store.Table(),

  // By the invited person's id. The first releases didn't record this.
  pub invited_by: store.Table<Text, Sender> = store.Table(),

  pub styles: store.Table<Text, Style, store.InMemory, StyleIndexes> = store.Table(),  // by id
  pub jobs: store.Table<Text, Job, store.InMemory, JobIndexes> = store.Table(),        // by id

  // By the job's id, and then in the order that they were saved. The last one is the one that
  // counts. Each belongs to the apprentice whose work it judges.
  pub ratings: store.Table<(Text, Int), Private<Rating>> = store.Table(),

  // By the apprentice's id and the style's. Each row has her sign-offs and takings back in that
  // style, oldest first, and belongs to her.
  pub decisions: store.Table<(Text, Text), Private<List<Decision>>> = store.Table(),
}

pub State is store.Tables

pub const database = saved_state.Database<State>.new()

// Users sign in with an email address that they've shown is theirs. Their session is in a cookie.
pub const store_options: saved_state.Options = saved_state.Options {
  members: members.Options {
    token_transport: :cookie,
    names: :confirmed_emails,
    // So that an owner who leaves can be removed by another. Any owner can then demote or disable
    // the rest.
    top_role: Role.owner.rank,
  },
}

pub State is saved_state.Stored {
  keeps_members = true
  keeps_jobs = true              // These are background jobs, such as mail, and not the salon's.
  staff_role = Role.senior.rank  // The lowest rank for an export that takes `Staff`.

  // This runs after every change, whichever mutation, job or sign-up made it. If a rule is broken,
  // nothing is saved. The rules go in the order of the tables. Each one's condition is in the file
  // for its subject, and its test is in state.tests.
  fn rules(before: State, after: State, edit tx: saved_state.Tx) {
    // A new table won't compile until it's listed here. Give it its rules below.
    State { names: _, invited_by: _, styles: _, jobs: _, ratings: _, decisions: _ } = after

    // ## People

    tx.guard_rule(
      "only a senior can set someone else's name",
      people_rules.are_named_by_themselves_or_a_senior(before, after, tx),
    )

    tx.guard_rule(
      "no invitation is left open by someone who is disabled or demoted",
      people_rules.open_invitations_have_senders(after, tx),
    )

    // ## Styles

    kept_style_list = tx.keeps_rule(
      "only a senior changes the styles",
      style_rules.are_changed_by_seniors(before, after, tx),
    )
    proved require kept_style_list

    kept_styles =
      tx.keeps_rule("a style is never deleted", style_rules.are_never_deleted(before, after))
    proved require kept_styles

    // ## Jobs

    kept_apprentice = tx.keeps_rule(
      "a job is logged by its apprentice, and stays hers",
      job_rules.belong_to_their_apprentices(before, after, tx),
    )
    proved require kept_apprentice

    kept_changes = tx.keeps_rule(
      "a senior removes a job, and she or its apprentice signs a correction",
      job_rules.are_changed_by_the_right_people(before, after, tx),
    )
    proved require kept_changes

    kept_corrections = tx.keeps_rule(
      "nobody hides or forges another's correction",
      job_rules.keep_others_corrections(before, after, tx),
    )
    proved require kept_corrections

    kept_filing = tx.keeps_rule(
      "after a day, a job's apprentice can't change its number, style or day",
      job_rules.stay_where_they_were_filed(before, after, tx),
    )
    proved require kept_filing

    kept_days = tx.keeps_rule(
      "a job is logged soon after it's braided, and never before",
      job_rules.have_possible_days(before, after, tx.now),
    )
    proved require kept_days

    kept_limit = tx.keeps_rule(
      "an apprentice has at most 40 jobs on one day",
      job_rules.leave_no_day_overfull(before, after),
    )
    proved require kept_limit

    kept_rated_jobs = tx.keeps_rule(
      "a job is fixed once a rating is saved",
      job_rules.are_fixed_once_rated(before, after),
    )
    proved require kept_rated_jobs

    tx.guard_rule(
      "a job is shared with a senior braider who works here",
      job_rules.have_working_seniors(before, after, tx),
    )

    // ## Ratings

    kept_ratings = tx.keeps_rule(
      "a saved rating is never changed or lost",
      rating_rules.are_never_changed(before, after),
    )
    proved require kept_ratings

    kept_order = tx.keeps_rule(
      "a new rating goes after its job's others",
      rating_rules.new_ones_go_last(before, after),
    )
    proved require kept_order

    kept_raters = tx.keeps_rule(
      "a job is rated by a senior who wasn't its apprentice",
      rating_rules.are_given_by_seniors(before, after, tx),
    )
    proved require kept_raters

    kept_fit = tx.keeps_rule(
      "a rating is signed by its rater, and fits its job",
      rating_rules.are_signed_and_fit_their_jobs(before, after, tx),
    )
    proved require kept_fit

    // ## Sign-offs

    kept_decisions = tx.keeps_rule(
      "a sign-off or a taking back is never changed or lost",
      sign_off_rules.are_never_changed(before, after),
    )
    proved require kept_decisions

    kept_deciders = tx.keeps_rule(
      "a senior signs off or takes back, under her own name and never for herself",
      sign_off_rules.are_decided_by_seniors(before, after, tx),
    )
    proved require kept_deciders
  }

  // A release also tests these on the rows that it starts with.
  fn invariants(before: State, after: State, edit checks: saved_state.Checks) {
    has_style = job_rules.have_listed_styles(before, after)
    kept_style = checks.keeps_rule("a job's style is on the salon's list", has_style)
    proved require kept_style

    has_no_gap = rating_rules.have_no_gap(before, after)
    kept_numbers = checks.keeps_rule("a job's ratings are numbered from 0 with no gap", has_no_gap)
    proved require kept_numbers

    // A start's proof can't follow a count inside `all_changes`, so a start also walks the table.
    starts_with_no_gap = before.ratings.size() > 0 or rating_rules.all_are_in_sequence(after)
    checks.guard_rule("the stored ratings have no gap", starts_with_no_gap)

    has_owner = rating_rules.belong_to_their_apprentices(before, after)
    kept_owner = checks.keeps_rule("a rating belongs to its job's apprentice", has_owner)
    proved require kept_owner

    // The first line is only a step, which shows a start's proof the guards that it needs.
    proved require if checks.have_passed() { starts_with_no_gap and has_owner }
    proved require if before.is_valid() and checks.have_passed() { after.is_valid() }
  }
}

// What `invariants` keeps true of all the rows. The claims about queries rest on this.
pub spec fn State.is_valid(self) -> Bool { @has_ratings_in_sequence() and @has_owned_ratings() }

// A job's ratings have different numbers, so if each is below their count, there's no gap.
pub spec fn State.has_ratings_in_sequence(self) -> Bool {
  every job_id: Text {
    every number: Int {
      if @ratings.row((job_id, number)) is not none {
        spec count = @ratings.count_in(:under(job_id))
        0 <= number < count <= Int.max_value() and @ratings.row((job_id, count - 1)) is not none
      }
    }
  }
}

spec fn State.has_owned_ratings(self) -> Bool {
  every job_id: Text {
    every number: Int {
      if @ratings.row((job_id, number)) is some(rating) {
        @jobs.row(job_id)?.apprentice_id == rating.owner
      }
    }
  }
}

pub proof fn a_new_salon_is_valid() { claim State {}.is_valid() }
