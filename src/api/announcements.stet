// The routes for announcing revised journeys, and for listing what was announced.
import error
import json { Json }
import time { Date }
import server/http { Request, Response, SignedIn }
import server/verbs { Verbs }
import ../announcement { Announcement }
import ../days { DateRange, Day, SentRanges }
import ../decisions/announcing { Refusal }
import ../history { Name }
import ../notice
import ../railway
import ../route { Stops }
import ../state { database }
import ../team { Team }
import ./access
import ./paging { Listing, Paging }
import ./plan_json { Action, PlanReply, SentParts }
import ./sections

pub fn add_routes(edit router: http.Router<Text>) {
  router.read("GET /trains/:name/announcements", list)
  router.write("POST /trains/:name/announcements", announce)
  router.read("GET /late-announcements", list_late)
}

pub data AnnouncementReply is Json {
  number: Int,
  train: Text,
  announced_at: Moment,
  announced_by: Text,
  plan: PlanReply,
  dates: Text,
  days: List<DateRange>,
  late: List<LateRuns>,
}

// The runs of an announcement that were late through one team.
pub data LateRuns is Json {
  caused_by: Team,
  dates: Text,
  days: List<DateRange>,
  run_count: Int,
  most_days_late: Int,
}

spec fn AnnouncementReply.blames(self, team: Team, day: Day) -> Bool {
  any runs in @late {
    runs.caused_by == team and runs.days.any(range => range.covers(day))
  }
}

fn late_runs(announced: Announcement, team: Team) -> LateRuns? {
  late = announced.late_days(team)
  first_deadline = notice.deadline(try late.first(), announced.notice_weeks)
  ranges = days.group(late)
  LateRuns {
    caused_by: team,
    dates: days.describe(ranges),
    days: ranges,
    run_count: late.size,
    most_days_late: announced.stamp.day - first_deadline,
  }
}

pub fn reply(train: Str, announced: Announcement) -> AnnouncementReply {
  claim every day: Day {
    result.days.any(range => range.covers(day)) == announced.days.has(day)
  }

  claim every day: Day {
    result.blames(:engineers, day) == announced.late_by_engineers.has(day)
      and result.blames(:planners, day) == announced.late_by_planners.has(day)
  }

  ranges = days.group(announced.days)
  AnnouncementReply {
    number: announced.stamp.number,
    train,
    announced_at: announced.stamp.at,
    announced_by: announced.stamp.by,
    plan: plan_json.reply(announced.plan),
    dates: days.describe(ranges),
    days: ranges,
    late: Team.all.filter_map(team => late_runs(announced, team)),
  }
}

fn list(
  _: SignedIn<Text>,
  request: Request,
  name: Name,
  wanted: Paging,
) -> Listing<AnnouncementReply> {
  database.read(request, state => {
    _ = error.found(state.train(name))
    rows = state.announcements.all().under(name)
    paging.listing(rows.page(wanted.cursor, wanted.limit, (_, announced) => reply(name, announced)))
  })
}

data LateFilter is http.Query { caused_by: Team? = none }

fn list_late(
  _: SignedIn<Text>,
  request: Request,
  filter: LateFilter,
  wanted: Paging,
) -> Listing<AnnouncementReply> {
  database.read(request, state => {
    rows = state.announcements.all_by(it => it.late)
    paging.listing(rows.page(wanted.cursor, wanted.limit, ((train, _), announced) => {
      if filter.caused_by is some(team) and not announced.is_late_by(team) { return none }
      reply(train, announced)
    }))
  })
}

data SentAnnouncement is Json {
  days: SentRanges,
  action: Action,
  route: Stops? = none,
  parts: SentParts? = none,
}

fn announce(
  caller: SignedIn<Text>,
  request: Request,
  name: Name,
  sent: SentAnnouncement,
) -> Response {
  (wanted, plan) = (days.read(sent.days), plan_json.read(sent.action, sent.route, sent.parts))
  settings = railway.current()
  database.write(request, caller, (state, tx) => {
    access.require_team(state, tx, :planners)
    _ = error.found(state.train(name))
    sections.require_known(state, plan.new_sections())
    sections.require_known_places(state, plan.bus_places())
    announced = state.announce(name, plan, wanted, tx, settings) catch refusal {
      return refuse(refusal)
    }

    http.json_of(201, reply(name, announced))
  })
}

// The server's usual error, with the date of the first run that it's about, and the closures that
// block that run.
data RefusalReply is Json { error: Text, message: Text, date: Date?, closures: List<Name>? }

fn refuse(refusal: Refusal) -> Response {
  match refusal {
    :wrong_ends => refusal_reply(
      422,
      "wrong_ends",
      "a diversion has to start and end where the train does, and parts have to follow its route",
    )
    :not_affected(day) =>
      refusal_reply(409, "not_affected", "the train has no affected run on this date", day)
    :blocked(day, closures) =>
      refusal_reply(409, "blocked", "the journey would meet a closure", day, closures)
    :already_announced =>
      refusal_reply(409, "already_announced", "this plan has already settled all of these runs")
  }
}

fn refusal_reply(
  status: u16,
  code: Str,
  message: Str,
  day: Day? = none,
  closures: List<Name>? = none,
) -> Response {
  date = day.map(it => Date.from_day_number(it))
  http.json(status, json.encode(RefusalReply { error: code, message, date, closures }))
}
