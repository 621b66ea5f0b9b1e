// A train's runs as `GET /trains/:name/runs` shows them, one by one.
import json { Json }
import time { Date }
import ../days { Day }
import ../filter { Filter }
import ../history { Name }
import ../notice { Promise, Status }
import ../openings { has_sound_history, is_to_blame }
import ../team { Team }
import ../train_file { Run, TrainFile }

pub data RunReply is Json {
  date: Date,
  deadline: Date,
  status: Status,
  closures: List<Name>,
  announcement: Int?,  // The number of the diversion or the cancellation that stands.
  opened_on: Date?,
  opened_by: Team?,
  late_by: Team?,  // For an overdue run, or one that was settled late.
}

pub fn run_replies(file: TrainFile, filter: Filter, promise: Promise) -> List<RunReply> {
  claim every day: Day {
    result.any(run => run.date.day_number() == day) == filter.lists(file, day, promise)
  }

  claim every i in 0..result.size {
    every j in 0..i { result[j].date.day_number() < result[i].date.day_number() }
  }

  claim every run in result { run.status == file.status_of(run.date.day_number(), promise) }

  filter.runs(file, promise).map(run => run_reply(file, run, promise))
}

fn run_reply(file: TrainFile, run: Run, promise: Promise) -> RunReply {
  claim result.date.day_number() == run.day and result.status == run.situation.status
  claim if run.situation.status is not :settled {
    result.deadline.day_number() == run.day - 7 * promise.weeks
      and (result.late_by is not none) == (result.deadline.day_number() < promise.today)
      and if result.late_by is some(team) and has_sound_history(file, run.day) {
        is_to_blame(file, run.day, promise.weeks, team)
      }
  }

  (announced, opening) = (file.revision(run.day), openings.opening_of(file, run.day))
  late_by = if run.situation.status is :settled and announced is some(it) {
    it.late_by(run.day)
  } else {
    openings.blame(file, run.day, promise)
  }

  RunReply {
    date: Date.from_day_number(run.day),
    deadline: deadline_of(file, run, promise),
    status: run.situation.status,
    closures: run.closures,
    announcement: announced?.stamp.number,
    opened_on: opening.map(it => Date.from_day_number(it.day)),
    opened_by: opening?.team,
    late_by,
  }
}

// A settled run keeps the deadline that its announcement was judged by.
pub fn deadline_of(file: TrainFile, run: Run, promise: Promise) -> Date {
  is_settled = run.situation.status is :settled
  weeks = if is_settled and file.revision(run.day) is some(it) {
    it.notice_weeks
  } else {
    promise.weeks
  }

  Date.from_day_number(notice.deadline(run.day, weeks))
}
