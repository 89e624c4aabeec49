// What the server saves, and the rules that it follows. Rows are held in memory, and each change is
// synced to a log on disk before the reply is sent.
import server/members
import server/private_rows { Private }
import server/saved_state
import server/store
import ../share/roles { Role }
import ./job_rules
import ./sign_off_rules
import ./rows { Decision, Job, JobIndexes, Rating, Sender, Style, StyleIndexes, UserName, Visit }

// access.stet says who may see these rows.
pub type State {
  // By user id. Show these to others, and not email addresses.
  pub names: store.Table<Text, UserName> = store.Table(),

  // By the invited person's id. The first releases didn't record this.
  pub invited_by: store.Table<Text, Sender> = store.Table(),

  pub styles: store.Table<Text, Style, store.InMemory, StyleIndexes> = store.Table(),  // by id
  pub jobs: store.Table<Text, Job, store.InMemory, JobIndexes> = store.Table(),        // by id

  // By the job's id, and then in the order that they were saved. The last one is the one that
  // counts. Each belongs to the apprentice whose work it judges.
  pub ratings: store.Table<(Text, Int), Private<Rating>> = store.Table(),

  // By the apprentice's id and the style's. Each row has her sign-offs and takings back in that
  // style, oldest first, and belongs to her.
  pub decisions: store.Table<(Text, Text), Private<List<Decision>>> = store.Table(),
}

pub State is store.Tables

pub const database = saved_state.Database<State>.new()

// Users sign in with an email address that they've shown is theirs. Their session is in a cookie.
pub const store_options: saved_state.Options = saved_state.Options {
  members: members.Options {
    token_transport: :cookie,
    names: :confirmed_emails,
    // So that an owner who leaves can be removed by another. Any owner can then demote or disable
    // the rest.
    top_role: Role.owner.rank,
  },
}

pub State is saved_state.Stored {
  keeps_members = true
  keeps_jobs = true              // These are background jobs, such as mail, and not the salon's.
  staff_role = Role.senior.rank  // The lowest rank for an export that takes `Staff`.

  // This runs after every change, whichever mutation, job or sign-up made it. If a rule is broken,
  // nothing is saved. To add a rule, copy one of these, and test it in state.tests.
  fn rules(before: State, after: State, edit tx: saved_state.Tx) {
    // A new table won't compile until it's listed here. Give it a rule, or write `name: _`.
    State { names, invited_by, styles, jobs, ratings, decisions } = after
    is_senior = roles.is_senior(tx.role)

    only_own_name = names.all_changes(before.names, (member_id, _, _) => member_id == tx.user_id)
    tx.guard_rule("only a senior can set someone else's name", only_own_name or is_senior)

    // It's the accounts that change, so this looks at every row. There's at most one for each
    // person.
    senders_stand = invited_by.all().to_list().all(((invitee_id, sender)) => {
      tx.members.get(invitee_id)?.invited != true or has_kept_her_place(sender, tx)
    })

    tx.guard_rule("no invitation is left open by someone who is disabled or demoted", senders_stand)

    only_seniors_styles = styles.all_changes(before.styles, (_, _, _) => is_senior)
    kept_style_list = tx.keeps_rule("only a senior changes the styles", only_seniors_styles)
    proved require kept_style_list

    styles_stay = styles.all_changes(before.styles, (_, _, style) => style is not none)
    kept_styles = tx.keeps_rule("a style is never deleted", styles_stay)
    proved require kept_styles

    in_own_name = job_rules.belong_to_their_apprentices(before, after, tx)
    kept_apprentice =
      tx.keeps_rule("a job is logged by its apprentice, and stays hers", in_own_name)
    proved require kept_apprentice

    changes_allowed = job_rules.are_changed_by_the_right_people(before, after, tx)
    kept_changes = tx.keeps_rule(
      "a senior removes a job, and she or its apprentice signs a correction",
      changes_allowed,
    )
    proved require kept_changes

    others_stay = job_rules.keep_others_corrections(before, after, tx)
    kept_corrections = tx.keeps_rule("nobody hides or forges another's correction", others_stay)
    proved require kept_corrections

    stay_filed = job_rules.stay_where_they_were_filed(before, after, tx)
    kept_filing = tx.keeps_rule(
      "after a day, a job's apprentice can't change its number, style or day",
      stay_filed,
    )
    proved require kept_filing

    possible_days = job_rules.have_possible_days(before, after, tx.now)
    kept_days =
      tx.keeps_rule("a job is logged soon after it's braided, and never before", possible_days)
    proved require kept_days

    days_have_room = jobs.all_new_values(
      before.jobs,
      job => (job.apprentice_id, job.braided_on),
      her_day => jobs.count_by(it => it.working_day, her_day) <= 40,
    )
    kept_limit = tx.keeps_rule("an apprentice has at most 40 jobs on one day", days_have_room)
    proved require kept_limit

    rated_jobs_stay = job_rules.are_fixed_once_rated(before, after)
    kept_rated_jobs = tx.keeps_rule("a job is fixed once a rating is saved", rated_jobs_stay)
    proved require kept_rated_jobs

    ratings_stay = ratings.all_old_rows(before.ratings, _ => false)
    kept_ratings = tx.keeps_rule("a saved rating is never changed or lost", ratings_stay)
    proved require kept_ratings

    goes_last = job_rules.new_ratings_go_last(before, after)
    kept_order = tx.keeps_rule("a new rating goes after its job's others", goes_last)
    proved require kept_order

    by_a_senior = job_rules.are_rated_by_seniors(before, after, tx)
    kept_raters = tx.keeps_rule("a job is rated by a senior who wasn't its apprentice", by_a_senior)
    proved require kept_raters

    ratings_fit = ratings.all_changes(before.ratings, ((job_id, _), _, new_row) => {
      stored = new_row else return true
      job = jobs.get(job_id) else return false
      rating = stored.read(private_rows.read_as(job.apprentice_id)) else return false
      job_rules.is_signed(rating.saved, tx) and job_rules.visit_fits(rating.visit, job, tx.now)
    })

    kept_fit = tx.keeps_rule("a rating is signed by its rater, and fits its job", ratings_fit)
    proved require kept_fit

    decisions_stay = decisions.all_changes(before.decisions, (_, old_row, new_row) => {
      sign_off_rules.keeps_decisions(old_row, new_row)
    })

    kept_decisions =
      tx.keeps_rule("a sign-off or a taking back is never changed or lost", decisions_stay)
    proved require kept_decisions

    decided_by_a_senior = decisions.all_changes(
      before.decisions,
      ((apprentice_id, _), old_row, new_row) => {
        is_senior
          and apprentice_id != tx.user_id
          and new_row?.owner == apprentice_id
          and sign_off_rules.signs_new_decisions(old_row, new_row, tx)
      },
    )

    kept_deciders = tx.keeps_rule(
      "a senior signs off or takes back, under her own name and never for herself",
      decided_by_a_senior,
    )
    proved require kept_deciders

    has_senior = jobs.all_new_values(
      before.jobs,
      job => job.senior_id,
      id => job_rules.is_working_senior(tx.members.get(id)),
    )
    tx.guard_rule("a job is shared with a senior braider who works here", has_senior)
  }

  // A release also tests these on the rows that it starts with.
  fn invariants(before: State, after: State, edit checks: saved_state.Checks) {
    State { styles, jobs, .. } = after
    has_style = jobs.all_new_values(before.jobs, job => job.style_id, id => styles.has(id))
    kept_style = checks.keeps_rule("a job's style is on the salon's list", has_style)
    proved require kept_style

    has_no_gap = job_rules.ratings_have_no_gap(before, after)
    kept_numbers = checks.keeps_rule("a job's ratings are numbered from 0 with no gap", has_no_gap)
    proved require kept_numbers

    // A start's proof can't follow a count inside `all_changes`, so a start also walks the table.
    starts_with_no_gap = before.ratings.size() > 0 or job_rules.all_ratings_are_in_sequence(after)
    checks.guard_rule("the stored ratings have no gap", starts_with_no_gap)

    has_owner = job_rules.ratings_belong_to_their_apprentices(before, after)
    kept_owner = checks.keeps_rule("a rating belongs to its job's apprentice", has_owner)
    proved require kept_owner

    // The first line is only a step, which shows a start's proof the guards that it needs.
    proved require if checks.have_passed() { starts_with_no_gap and has_owner }
    proved require if before.is_valid() and checks.have_passed() { after.is_valid() }
  }
}

fn has_kept_her_place(sender: Sender, tx: saved_state.Tx) -> Bool {
  tx.members.get(sender.user_id) is some(member)
    and not member.disabled
    and member.role >= sender.rank
}

// What `invariants` keeps true of all the rows. The claims about queries rest on this.
pub spec fn State.is_valid(self) -> Bool { @has_ratings_in_sequence() and @has_owned_ratings() }

// A job's ratings have different numbers, so if each is below their count, there's no gap.
pub spec fn State.has_ratings_in_sequence(self) -> Bool {
  every job_id: Text {
    every number: Int {
      if @ratings.row((job_id, number)) is not none {
        spec count = @ratings.count_in(:under(job_id))
        0 <= number < count <= Int.max_value() and @ratings.row((job_id, count - 1)) is not none
      }
    }
  }
}

spec fn State.has_owned_ratings(self) -> Bool {
  every job_id: Text {
    every number: Int {
      if @ratings.row((job_id, number)) is some(rating) {
        @jobs.row(job_id)?.apprentice_id == rating.owner
      }
    }
  }
}

pub proof fn a_new_salon_is_valid() { claim State {}.is_valid() }
