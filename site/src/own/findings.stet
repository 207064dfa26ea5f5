// What the page makes of the box. It's given the text and the interviews, and reads nothing else.
import ../parts/words { listed, two_decimals }
import ../rules/own/groups { Proposal }
import ../rules/own/parsing { Mistake, Problem, parse_sheet }
import ../rules/own/places { Interviews, alphabetical }
import ../rules/own/report { report_on }
import ../rules/own/scores { OwnSheet, max_applicants, max_reviewers, min_reviewers }
import ./tables { Ranking, Reviewers }

type Contents = blank | mistaken(Mistake) | readable(OwnSheet)

fn contents_of(text: Str) -> Contents {
  sheet = parse_sheet(text) catch mistake { return :mistaken(mistake) }
  :readable(sheet else return :blank)
}

fn explain(problem: Problem) -> Text {
  match problem {
    :unnamed_reviewer => "A reviewer’s name is missing."
    :reviewer_twice(name) => "The reviewer “{name}” is named twice."
    :summary_column(name) => "“{name}” looks like a column of averages or totals. Leave it out, or use a fuller name if this is a reviewer."
    :score_as_reviewer(name) => "“{name}” looks like a score, so the first line may be missing. Begin with a heading and the reviewers’ names. A numbered reviewer can be written as R1."
    :too_few_reviewers => "There must be at least {min_reviewers} reviewers after the heading."
    :too_many_reviewers => "There can be at most {max_reviewers} reviewers."
    :tabs_under_commas =>
      "This line’s separator isn’t the first line’s. It has tabs, so change them to commas."
    :commas_under_tabs => "This line’s separator isn’t the first line’s. It has commas, so change them to tabs, or put a tab after it if it’s all one name."
    :unnamed_applicant => "The applicant’s name is missing."
    :summary_line(name) => "“{name}” looks like a line of averages or totals. Leave it out, or use a fuller name if this is an applicant."
    :too_many_applicants => "There can be at most {max_applicants} applicants."
    :bad_score(cell, applicant, reviewer) => "“{cell}”, from {reviewer} for {applicant}, is a bad score. Scores run from 0 to 100, with at most two decimals."
    :stray_score(cell, applicant) => "“{cell}”, for {applicant}, is a score under no reviewer."
    :two_scores(earlier, later, applicant, reviewer) => "{reviewer} gives {applicant} {two_decimals(later)} here, but {two_decimals(earlier)} on an earlier line. Keep one score, or use different names if these are two people."
  }
}

pub view Findings(text: Str, interviews: Interviews) {
  live contents = contents_of(text)

  // A browser that translates the page would send these names away.
  <div class="findings" translate="no">
    <p class="mistake" role="status">
      if @contents is :mistaken(mistake) { "Line {mistake.line}: {explain(mistake.problem)}" }
    </p>
    if @contents is :readable(sheet) { <Results sheet={sheet} interviews={interviews}/> }
  </div>
}

// The quotes keep a name that has a comma in it from reading as two.
fn list_of(names: [Text]) -> Text {
  shown = names.map(name => if name.has(',') { "“{name}”" } else { name })
  listed(shown.map(name => name[..]))
}

view Results(sheet: OwnSheet, interviews: Interviews) {
  live report = report_on(sheet, interviews)
  live unread = sheet.applicants.filter(file => file.reader_count() == 0).map(file => file.name)

  match @report {
    :no_chain(groups, proposed) => {
      <NoChain sheet={sheet} groups={groups} proposed={proposed}/>
      <Reviewers sheet={sheet} corrections={none}/>
    }
    :ranked(corrections, placings, thin_links) => {
      if not thin_links.is_empty() {
        <ThinChain names={thin_links.map(index => sheet.applicants[index].name)}/>
      }
      <Reviewers sheet={sheet} corrections={corrections}/>
      if not placings.is_empty() { <Ranking placings={placings}/> }
    }
  }
  if not @unread.is_empty() {
    <div>
      <h3>"Not read yet"</h3>
      <p class="unread">{list_of(@unread.sorted_by(name => alphabetical(name)))}</p>
    </div>
  }
  if not sheet.spread.is_empty() {
    <div>
      <h3>"On more than one line"</h3>
      <p class="spread">{list_of(sheet.spread.sorted_by(name => alphabetical(name)))}</p>
    </div>
  }
}

view NoChain(sheet: OwnSheet, groups: List<List<Int>>, proposed: List<Proposal>) {
  <div class="warning-note">
    <h3>"No chain"</h3>
    <p>
      "No chain of shared files joins these {groups.size} groups, so there’s no telling which is "
      "harsher, and no fair ranking."
    </p>
    <ul class="groups">
      for group in groups key group[0] {
        <li>{list_of(group.map(reviewer => sheet.reviewers[reviewer]))}</li>
      }
    </ul>
    <p>"{proposed.size.with_noun("more reading", "more readings")} would join them:"</p>
    <ul class="proposed">
      for proposal in proposed key proposal.reviewer {
        <li>
          "{sheet.reviewers[proposal.reviewer]} reads {sheet.applicants[proposal.index].name}’s file."
        </li>
      }
    </ul>
  </div>
}

view ThinChain(names: List<Text>) {
  <div class="warning-note">
    <h3>"A thin chain"</h3>
    <p class="thin">
      "A comparison between reviewers rests on "
      if names.size == 1 { "this file" } else { "each of these files" }
      " alone: "<b>{list_of(names.sorted_by(name => alphabetical(name)))}</b>"."
    </p>
    <p>"A difference of taste there would be taken for harshness. Share more files to be surer."</p>
  </div>
}
