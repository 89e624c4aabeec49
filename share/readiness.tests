import ./dates { day }
import ./head { marks_of, sections_of }
import ./verdict { judge }

// Each job is its head and its holds, as in head.tests. They're numbered from 1, a day apart.
pub fn evidence_of(jobs: [Str]) -> List<Evidence> {
  List.filled_by(jobs.size, i => {
    (sections, marks) = (sections_of(jobs[i][..7]), marks_of(jobs[i][8..]))
    Evidence {
      id: "job {i + 1}",
      number: i + 1,
      braided_on: day("2027-02-{(i + 1).zero_pad(2)}"),
      verdict: judge(sections, marks),
      shown: zones_shown(sections, marks),
    }
  })
}

// Between them, these three show every section.
pub const fronts = "aasssss 4444444"
pub const sides = "ssasass 4444444"
pub const back = "sssasaa 4444444"

pub const short = "aasssss 3444444"
pub const unrated = "sssasaa ???????"

fn gaps_after(jobs: [Str]) -> Gaps { gaps_in(run_of(evidence_of(jobs))) }

test "a section is shown only if she braided it, and it was rated 3 or better" {
  expect zones_shown(sections_of("aaaass-"), marks_of("235?55-")) == [:front_right, :left_side]
}

test "a run starts after the last shortfall, and skips a job that doesn't count" {
  jobs = evidence_of([fronts, short, sides, short, fronts, unrated, back])
  expect run_of(jobs).map(job => job.number) == [5, 7]
  expect run_of(jobs[..4]).is_empty() and run_of([]).is_empty()
}

test "she's ready with three jobs that show all seven sections, and not with two" {
  expect gaps_after([short, fronts, sides, unrated, back]).are_closed()
  expect gaps_after(["aaaaaas 4444444", back]) == Gaps { is_too_short: true, to_show: [] }
  expect gaps_after([]).to_show == Zone.all
}

test "nothing is shown by a job before a shortfall, or by one that doesn't count" {
  expect gaps_after([back, short, fronts, sides, sides, "sssasaa ?444444"])
    == Gaps { is_too_short: false, to_show: [:crown, :left_nape, :right_nape] }
}
