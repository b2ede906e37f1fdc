// The commands and their options. The comments below are what --help prints.
import cli
import ./names { PersonName }

// Divides assigned option contracts among each clearing member's customers.
pub type Command =
  | run(RunOptions)          // run the members' programs, and finalize each series
  | review(ReviewOptions)    // list the allocations, and check the random ones against their seeds
  | sign(SignOptions)        // sign off a member's random allocations
  | release(ReleaseOptions)  // put every allocation that's ready into a new release
  | notice(NoticeOptions)    // print a release's allocations as CSV

pub data RunOptions {
  assignments: cli.File,   // CSV with the columns series, member, contracts and, ideally, open
  shorts: cli.File,        // CSV with the columns series, member, account and contracts
  programs: cli.File,      // has each member's program, under the member's name
  results: cli.File,       // where to keep this batch's results
  timeout: Timeout = 30s,  // the time limit for each run of a program
  jobs: Jobs = 4,          // how many programs to run at once
  only: List<Text>,        // run only this series' programs
}

pub data ReviewOptions {
  results: cli.File,  // where a run kept its results
  exceptions: Bool,   // list only held-back series, and draws that are unsigned or wrong
}

pub data SignOptions {
  results: cli.File,  // where a run kept its results
  member: Text,       // whose draws to sign off
  by: PersonName,     // who checked them
}

pub data ReleaseOptions {
  results: cli.File,  // where a run kept its results
}

pub data NoticeOptions {
  results: cli.File,  // where a run kept its results
  release: Int,       // the release's number
  member: Text?,      // print only this member's part
}

pub type Timeout = Duration where it > 0s, "must be more than 0s"
pub type Jobs = Int where it >= 1

pub Command is cli.Cli

pub RunOptions is cli.Cli {
  programs as "--programs FOLDER"
  results as "--results FOLDER"
  timeout as "--timeout DURATION"
  only as "--only SERIES"
}

pub ReviewOptions is cli.Cli { results as "--results FOLDER" }

pub SignOptions is cli.Cli {
  results as "--results FOLDER", member as "--member NAME", by as "--by NAME"
}

pub ReleaseOptions is cli.Cli { results as "--results FOLDER" }
pub NoticeOptions is cli.Cli { results as "--results FOLDER", member as "--member NAME" }
